// How names are shown to users, and what happens when they type them back.

import array_slice { Dimension, NamedPick, Run, Selection, Shape, parse }
import unicode
import ./helpers { outcome }
import ./reader { read_selection }

test "a shape puts a name in quotes only if it needs them" {
  grid = Shape.named([("sea level", 3), ("lat", 180), ("2m", 4)])
  expect "{grid}" == `("sea level"=3, lat=180, "2m"=4)`
  expect outcome(`"sea level"=0, "2m"=1:`, grid) == `(lat=180, "2m"=3)`

  expect "{Shape.named([("a=1, b", 2)])}" == `("a=1, b"=2)`
  expect "{Shape.named([(`a"b`, 2)])}" == `("a""b"=2)`
  expect "{Shape.named([("a\nb", 2)])}" == "(\"a\nb\"=2)"
  expect "{Shape.named([("", 2)])}" == `(""=2)`
  expect "{Shape.named([("None", 2)])}" == "(None=2)"
  expect "{Shape([2])}" == "(2)"
}

test "an error doubles a quote in a name" {
  line = Shape.named([(`a"b`, 3)])
  square = Shape.named([(`a"b`, 3), (`a"b`, 3)])
  expect outcome(`"a""b"=3`, line) == `index 3 is outside axis "a""b", whose size is 3`
  expect outcome(`"a""b"=3`, Shape([3])) == `no axis is named "a""b"`
  expect outcome(`"a""b"=0`, square) == `more than one axis is named "a""b"`
  expect outcome(`"a""b"=0, "a""b"=1`, line) == `axis "a""b" is picked twice`
}

test "shapes and errors hold a name without its quoting" {
  line = Shape.named([(`a"b`, 3)])
  expect parse(`"a""b"=1:`).resolve(line).shape().dimensions == [Dimension { size: 2, name: `a"b` }]
  expect parse(`"a""b"=3`).resolve(Shape([3])) fails :unknown_name(`a"b`)
}

// Cuts the name out of a shape's text and each error's, as a user would, and types it back.
fn check_copies(name: Str) {
  pick = NamedPick { name, pick: :index(3) }
  selection = Selection { named: [pick] }
  line = Shape.named([(name, 3)])
  square = Shape.named([(name, 3), (name, 3)])
  expect "{line}" == "({selection})"

  once = "{selection}"
  twice = "{Selection { named: [pick, pick] }}"
  copies = [
    between("{line}", "(", "=3)"),
    between(outcome(once, line), "index 3 is outside axis ", ", whose size is 3"),
    between(outcome(once, Shape([3])), "no axis is named ", ""),
    between(outcome(once, square), "more than one axis is named ", ""),
    between(outcome(twice, line), "axis ", " is picked twice"),
  ]

  for copied in copies {
    expect parse("{copied}=3") == selection and read_selection("{copied}=3") == selection
  }
}

fn between(text: Str, before: Str, after: Str) -> Text {
  expect text.starts_with(before) and text.ends_with(after)
  text[before.size..text.size - after.size]
}

test "any name that's shown can be copied into a selection" (name: Text) { check_copies(name) }

test "a name that looks like notation can be copied into a selection" {
  pieces: List<Text> = [
    "",
    "x",
    "None",
    "1",
    " ",
    "\"",
    "=",
    ",",
    "...",
    ")",
    "\\",
    "\n",
    "é",
    "\u{308}",
  ]
  for first in pieces {
    for second in pieces {
      for third in pieces { check_copies("{first}{second}{third}") }
    }
  }
}

test "words with combining marks need no quotes" {
  grid = Shape.named([("நேரம்", 4), ("พื้น", 5)])
  selection = parse(each("พื้น=1:3, நேரம்=-1", `"พื้น"=1:3, "நேரம்"=-1`))
  expect "{selection}" == "พื้น=1:3, நேரம்=-1"

  view = selection.resolve(grid)
  expect "{view.shape()}" == "(พื้น=2)"
  expect view.runs().list() == [Run { start: 16, length: 2 }]
  expect outcome("ऊँचाई=1:", Shape.named([("ऊँचाई", 3)])) == "(ऊँचाई=2)"
}

test "a letter with a mark isn't the one character that looks the same" {
  expect parse("ho\u{308}he=0").resolve(Shape.named([("h\u{f6}he", 3)])) fails :unknown_name(
    "ho\u{308}he"
  )
}

test "a mark after one of the notation's words makes a name" {
  name = "{each("None", "newaxis", "emptyaxis")}\u{308}"
  expect parse("{name}=0").named == [NamedPick { name, pick: :index(0) }]
  expect parse(name) fails _
}

test "a name needs quotes if it starts with a mark, and not if one comes later" {
  var marks = 0
  for code in 0..0x110000 {
    c = Char.of(u32(code)) else continue
    if not unicode.category(c).label.starts_with("M") { continue }
    marks += 1

    expect "{parse("\"a{c}\"=0")}" == "a{c}=0"
    check_copies("a{c}")

    expect parse("{c}a=0") fails _
    expect "{parse("\"{c}a\"=0")}" == "\"{c}a\"=0"
    check_copies("{c}a")
  }

  expect marks > 2_000
}
