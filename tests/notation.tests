import array_slice { parse }
import random { Rng }
import ./reader { read_selection }

// Returns whether the text is a selection.
fn check(text: Str) -> Bool {
  expected = read_selection(text)
  selection = parse(text) catch _ {
    expect (text, expected) == (text, none)
    return false
  }

  expect (text, expected) == (text, selection)

  // What's written has to mean the same to both, so that two slips can't cancel out.
  written = "{selection}"
  expect parse(written) == selection and read_selection(written) == selection
  true
}

const tokens: List<Text> = ["0", "7", "-", "+", ":", ",", "...", ".", " ", "=", "x", "\"", "None"]

test "every text of up to five tokens is read as the plain reader reads it" {
  var texts: List<Text> = [""], accepted = 0
  for _ in 0..5 {
    texts = texts.flat_map(text => tokens.map(token => "{text}{token}"))
    for text in texts {
      if check(text) { accepted += 1 }
    }
  }

  expect accepted > 1_000  // Agreeing only on what to refuse would show little.
}

test "a number is read exactly, at every width and on both sides of each limit" {
  for bits in 0..=100 {
    for near in -1..=1 {
      for sign in ["", "+", "-", "-000000000000000000000"] {
        number = "{sign}{(i128(1) << bits) + near}"
        expect check("{number}:{number}")
        _ = check(number)
        _ = check("::{number}")
      }
    }
  }
}

test "a name can have any character, and only some need quotes" {
  // That's each character of the first scripts, and a sample of the rest.
  for code in 0..0x110000 {
    if code >= 0x800 and code % 211 != 0 { continue }
    c = Char.of(u32(code)) else continue
    for name in ["{c}", "x{c}"] {
      _ = check("{name}=0")
      expect check("\"{name.replace(`"`, `""`)}\"=0")
    }
  }
}

test "a long selection is read as the plain reader reads it, even with a slip in it" (seed: u64) {
  var rng = random.new(seed)
  var items = List.filled_by(rng.below(1 << rng.below(10)) + 1, _ => random_item(edit rng))
  if rng.below(4) > 0 { items.insert(rng.below(items.size + 1), "...") }
  expect check(items.join(","))

  items[rng.below(items.size)] += tokens[rng.below(tokens.size)]
  _ = check(items.join(","))
}

fn random_item(edit rng: Rng) -> Text {
  item = match rng.below(4) {
    0 => one_of(edit rng, ["newaxis", "None", "emptyaxis"])
    1 => "{random_name(edit rng)}{random_space(edit rng)}={random_pick(edit rng)}"
    else => random_pick(edit rng)
  }

  "{random_space(edit rng)}{item}{random_space(edit rng)}"
}

fn random_name(edit rng: Rng) -> Text {
  is_quoted = rng.below(2) == 0
  var name = one_of(edit rng, ["x", "_", "É", "None", "newaxis", "emptyaxis"])
  for _ in 0..rng.below(1 << rng.below(9)) {
    name += one_of(
      edit rng,
      if is_quoted {
        ["x", " ", ",", "=", ":", `""`]
      } else {
        ["x", "Y", "9", "_", "é", "軸", "\u{308}"]
      },
    )
  }

  if is_quoted { "\"{name}\"" } else { name }
}

fn random_pick(edit rng: Rng) -> Text {
  count = 1 + rng.below(3)
  parts = List.filled_by(count, _ => {
    number = "{one_of(edit rng, ["", "-", "+", "0"])}{1 + rng.below(1 << rng.below(63))}"
    is_left_out = count > 1 and rng.below(3) == 0
    "{random_space(edit rng)}{if is_left_out { "" } else { number }}{random_space(edit rng)}"
  })

  parts.join(":")
}

fn random_space(edit rng: Rng) -> Text { one_of(edit rng, ["", "", " ", "  ", "\t", "\r\n"]) }

fn one_of(edit rng: Rng, texts: [Str]) -> Text { texts[rng.below(texts.size)] }
