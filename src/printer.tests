import ./parser { parse }
import ./selection { NamedPick }

test "a selection is written in one tidy form" {
  expect "{parse("1:-1,...,::2")}" == "1:-1, ..., ::2"
  expect "{parse("+1::1, None, emptyaxis, ...")}" == "1:, newaxis, emptyaxis"
  expect "{parse(`..., 0, "x" = :5, "a ""b"""=1`)}" == `x=:5, "a ""b"""=1, ..., 0`
  expect "{parse("")}" == "..."
}

test "names are written first, and an ellipsis at the end is left out" {
  expect "{parse("0, ..., lat=1")}" == "lat=1, 0"
}

test "any selection reads back as itself" (selection: Selection) {
  expect parse("{selection}") == selection
}

test "a name that looks like notation reads back as itself" {
  name = each("", "None", "newaxis", "...", "1", "1x", "a b", "a,b", "a=b", `"`, `""`, "é", "\n")
  selection = Selection { named: [NamedPick { name, pick: :index(0) }] }
  expect parse("{selection}") == selection
}

const pieces: List<Text> = ["0", "12", "-", "+", ":", ",", "...", " ", "=", "x", "\"", "None", "é"]

test "any text is refused, or reads back as the same selection" (choices: List<u8>) {
  text = choices.map(choice => pieces[Int(choice) % pieces.size]).join("")
  selection = parse(text) catch error {
    expect error.offset <= text.size
    return
  }

  expect parse("{selection}") == selection
}
