import random { Rng }
import ./bits { no_tests, set_bit }

fn expect_plain_answer(parts: [Text], text: Str) {
  var expected = no_tests, found = no_tests
  for bit, part in parts {
    if text.contains(part) { set_bit(edit expected, bit) }
  }

  needles = List.filled_by(parts.size, bit => Needle { text: parts[bit], bit })
  Needles.new(needles).add_found(text, edit found)
  expect found == expected
}

fn some_text(edit rng: Rng, letters: Str, size: Size) -> Text {
  var text = ""
  for _ in 0..size {
    text.push_char(letters.char_list()[rng.below(letters.char_count())])
  }

  text
}

test "a needle is found at every place in a text of every size" {
  size = each(0..140)
  for place in 0..=size {
    text = ".".repeat(place) + "bill" + ".".repeat(size - place)
    expect_plain_answer(["bill", "billing", "ill.", ".bil", "ill\0"], text)
  }
}

test "the needles that are found are those that a plain search finds" (seed: u32) {
  var rng = random.new(seed)
  letters = each("ab", "abcdé\0", "abcdefghijklmnopqrstuvwxyz ")
  text = some_text(edit rng, letters, rng.below(300))
  parts = List.filled_by(rng.below(40), _ => {
    size = rng.below(9)
    if rng.chance(0.5) { return some_text(edit rng, letters, size) }
    copy text.last_bytes(rng.below(300)).first_bytes(size)
  })

  expect_plain_answer(parts, text)
}

test "a needle is found at the end of a repetitive text" {
  expect_plain_answer(["aaaaaa", "baaaaa", "aaaaab", "caaa", "aaac"], "a".repeat(5000) + "b")
}
