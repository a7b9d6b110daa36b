fn range(start: Int?, stop: Int?, step: Step = 1) -> Term {
  :pick(:range(Range { start, stop, step }))
}

test "the terms on each side of the ellipsis are kept apart" {
  expect parse("1:-1, ..., ::2")
    == Selection { leading: [range(1, -1)], trailing: [range(none, none, 2)] }
}

test "any part of a range can be left out" {
  expect parse(each(":", "::", "::1", " : : ")).leading == [range(none, none)]
  expect parse(each("2:", "+2::", "002 :")).leading == [range(2, none)]
  expect parse(":-3").leading == [range(none, -3)]
  expect parse("9:0:-3").leading == [range(9, 0, -3)]
}

test "indexes and inserted axes" {
  expect parse("-1,newaxis , None,\temptyaxis,").leading
    == [:pick(:index(-1)), :new_axis, :new_axis, :empty_axis]
}

test "nothing at all selects everything" {
  expect parse(each("", " ", "...", "...,")) == Selection {}
}

test "a name is a word, or anything in quotes" {
  selection = parse(`time = 0, _x2=:, höhe=1, None=2, "sea level"=3, "a ""b"", c"=4, ""=5`)
  expect selection.named.map(named => named.name)
    == ["time", "_x2", "höhe", "None", "sea level", `a "b", c`, ""]
  expect selection.named[0].pick == :index(0) and selection.leading.is_empty()
}

test "a range's numbers can be of any size" {
  expect parse("-99999999999999999999:99999999999999999999:99999999999999999999").leading
    == [range(Int.min_value(), Int.max_value(), Int.max_value())]
  expect parse("-9223372036854775808").leading == [:pick(:index(Int.min_value()))]
}

fn complaint(text: Str) -> Text {
  _ = parse(text) catch error { return "{error.column}: {error.message}" }
  "accepted"
}

test "an error says what's wrong, and where" {
  expect complaint("1, ::0") == "6: a step can't be 0"
  expect complaint("::-0") == "3: a step can't be 0"
  expect complaint("..., 1, ...") == "9: there can only be one ellipsis"
  expect complaint("1,,2") == "3: expected an index or a range"
  expect complaint(each(",", "..", "[1]", "=1", "−1")) == "1: expected an index or a range"
  expect complaint("x=") == "3: expected an index or a range"
  expect complaint("x=...") == "3: expected an index or a range"
  expect complaint("1 2") == "3: expected a comma"
  expect complaint(each("1.5", "1e3", "1x=0")) == "2: expected a comma"
  expect complaint("1:2:3:4") == "6: expected a comma"
  expect complaint(each("1:-", "1:- 2", "1:--2")) == "4: expected a digit"
  expect complaint(`0, "a""=1`) == "4: this quote is never closed"
  expect complaint("0, 9223372036854775808") == "4: this index is outside any array"
}

test "a missing = suggests quotes, unless the name has them" {
  plain = `expected "=" after an axis's name`
  hinted = "{plain}, which needs quotes if it has spaces or punctuation"
  expect complaint(each("sea level=0", "höhe")) == "5: {hinted}"
  expect complaint("x-ray=0") == "2: {hinted}"
  expect complaint(`"sea level" 0`) == "13: {plain}"
  expect complaint(`"None"`) == "7: {plain}"

  // These words are terms, unless an = follows.
  expect complaint("None x=0") == "6: expected a comma"
}
