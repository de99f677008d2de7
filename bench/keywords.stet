// Times adding 5,000 keyword rules one by one. It fails if it gets a wrong answer, or if that's
// much slower for a sorter that has fewer headlines.

import /tests/support/news { news_desk, watch_tickers }
import ./timer { time_within }

// Returns how many of the headlines that are kept no rule wins.
fn unwatched(headlines: Int, kept: Int) -> Int {
  var news = news_desk([], headlines, kept)
  watch_tickers(edit news, 5000)
}

fn main() {
  limit = 4 * time_within("add 5,000 keywords to 1,024 headlines", forever, () => {
    unwatched(1024, 1024) == 309
  })

  time_within("to 1,000", limit, () => unwatched(1000, 1000) == 285)
  time_within("to none, once 1,000 were removed", limit, () => unwatched(1000, 0) == 0)
}
