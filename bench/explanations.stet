// Times explaining a million mails beside a long list of blocked addresses. It fails if it gets a
// wrong answer, or if that's much slower than putting them in.

import buckets { Sorter }
import /tests/support/bulk_mail { mail, spam }
import ./timer { time_within }

fn main() {
  var sorter = Sorter<Int>.new("Inbox", [spam()])
  putting = time_within("put in a million mails, beside 20,000 addresses", forever, () => {
    for key in 0..1_000_000 { sorter.apply(:put_item(key, mail(key))) }
    sorter.counts()["Spam"] == 20_000
  })

  time_within("explain them all", 4 * putting, () => {
    sorter.all_keys().all(key => sorter.explain(key)?.mentions("read") == false)
  })
}
