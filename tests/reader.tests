// A slow, plain reader of the notation, which cuts the text into pieces where the parser scans it.
// It only uses the package's types.

import array_slice { NamedPick, Pick, Range, Selection, Step, Term }
import unicode

// Returns none if the text isn't a selection.
pub fn read_selection(text: Str) -> Selection? {
  var items = split_outside_quotes(text, ',')
  if items[items.size - 1].is_empty() { _ = items.pop() }

  var selection = Selection {}, ellipses = 0
  for item in items {
    sides = split_outside_quotes(item, '=')
    if sides is [name, pick] {
      selection.named.push(NamedPick { name: try read_name(name), pick: try read_pick(pick) })
    } else if item == "..." {
      ellipses += 1
    } else if ellipses == 0 {
      selection.leading.push(try read_term(item))
    } else {
      selection.trailing.push(try read_term(item))
    }
  }

  if ellipses <= 1 { selection } else { none }
}

// The pieces are trimmed.
fn split_outside_quotes(text: Str, separator: Char) -> List<Text> {
  var pieces: List<Text> = [""], is_quoted = false
  for c in text.chars {
    if c == '"' { is_quoted = not is_quoted }
    if c == separator and not is_quoted {
      pieces.push("")
    } else {
      pieces[pieces.size - 1].push_char(c)
    }
  }

  pieces.map(piece => "{piece.trim()}")
}

fn read_name(text: Str) -> Text? {
  if text.strip_prefix("\"") is some(rest) {
    inside = try rest.strip_suffix("\"")
    return if inside.replace(`""`, "").has('"') { none } else { inside.replace(`""`, `"`) }
  }

  first = try text.chars.first()
  is_word = text.chars.all(c => c is '0'..='9' | '_' or unicode.is_letter(c) or is_mark(c))
  if is_word and first is not '0'..='9' and not is_mark(first) { text } else { none }
}

fn is_mark(c: Char) -> Bool { unicode.category(c).label.starts_with("M") }

fn read_term(text: Str) -> Term? {
  match text {
    "newaxis" | "None" => :new_axis
    "emptyaxis" => :empty_axis
    else => :pick(try read_pick(text))
  }
}

fn read_pick(text: Str) -> Pick? {
  parts = split_outside_quotes(text, ':')
  if parts.size == 1 { return :index(try Int.of(try read_number(text))) }
  if parts.size > 3 { return none }

  var numbers = List<Int?>.filled(3, none)
  for at, part in parts {
    if part.is_empty() { continue }
    numbers[at] = Int(max(min(try read_number(part), Int.max_value()), Int.min_value()))
  }

  :range(Range { start: numbers[0], stop: numbers[1], step: try Step.of(numbers[2] else 1) })
}

// A number stops growing once it's well beyond any Int.
fn read_number(text: Str) -> i128? {
  digits = text.strip_prefix("-") else text.trim_prefix("+")
  if digits.is_empty() { return none }

  var number: i128 = 0
  for digit in digits.bytes {
    if digit is not '0'..='9' { return none }
    if number < (i128(1) << 100) { number = number * 10 + i128(digit - '0') }
  }

  if text.starts_with("-") { -number } else { number }
}
