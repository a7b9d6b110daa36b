// Reads the notation.
//
//     selection = [term {"," term} [","]]
//     term      = pick | name "=" pick | "..." | "newaxis" | "None" | "emptyaxis"
//     pick      = number | [number] ":" [number] [":" [number]]

must not panic

import scan { ParseError, Scanner }
import unicode
import ./selection { NamedPick, Pick, Selection, Term }
import ./span { Range, Step }

const digits = ascii_set("0123456789")

// What can stand between two commas.
type Item = term(Term) | named(NamedPick) | ellipsis

// A number that's too large for an Int holds the nearest Int. In a range that means the same,
// because both are beyond the end of any axis.
data Number { value: Int, is_exact: Bool }

pub fn parse(text: Str) -> Selection fails ParseError {
  var scanner = scan.new(text), selection = Selection {}, has_ellipsis = false
  while scanner.skip_to_token() is not none {
    start = scanner.offset()
    match read_item(edit scanner) {
      :term(term) if has_ellipsis => selection.trailing.push(term)
      :term(term) => selection.leading.push(term)
      :named(named) => selection.named.push(named)
      :ellipsis if has_ellipsis => fail scanner.error_at(start, "there can only be one ellipsis")
      :ellipsis => has_ellipsis = true
    }

    if scanner.skip_to_token() is none { break }
    if not scanner.eat(",") { fail scanner.error("expected a comma") }
  }

  selection
}

fn read_item(edit scanner: Scanner) -> Item fails ParseError {
  claim scanner.remaining() <= old scanner.remaining()

  if scanner.eat("...") { return :ellipsis }
  if scanner.peek_byte() == '"' {
    return read_named(edit scanner, read_quoted(edit scanner), is_quoted: true)
  }

  if not (scanner.peek() is some(first) and starts_name(first)) {
    return :term(:pick(read_pick(edit scanner)))
  }

  // The words aren't reserved, so an axis can be called "None".
  word = scanner.eat_chars_while(continues_name)
  if scanner.skip_to_token() != '=' {
    if word is "newaxis" | "None" { return :term(:new_axis) }
    if word == "emptyaxis" { return :term(:empty_axis) }
  }

  read_named(edit scanner, word, is_quoted: false)
}

// Whether a name can be written without quotes.
internal fn is_bare_name(name: Str) -> Bool {
  name.chars.first() is some(first) and starts_name(first) and name.chars.all(continues_name)
}

fn starts_name(c: Char) -> Bool { c == '_' or unicode.is_letter(c) }

fn continues_name(c: Char) -> Bool { starts_name(c) or c.is_digit() or is_mark(c) }

// Scripts such as Tamil and Thai write vowels and tones with combining marks.
fn is_mark(c: Char) -> Bool {
  unicode.category(c) is :nonspacing_mark | :spacing_mark | :enclosing_mark
}

// Inside the quotes, two quotes stand for one.
fn read_quoted(edit scanner: Scanner) -> Text fails ParseError {
  claim scanner.remaining() <= old scanner.remaining()

  start = scanner.offset()
  _ = scanner.eat("\"")
  var name = ""
  loop {
    name.add(scanner.eat_until('"'))
    if not scanner.eat("\"") { fail scanner.error_at(start, "this quote is never closed") }
    if not scanner.eat("\"") { return name }
    name.push('"')
  }
}

fn read_named(edit scanner: Scanner, name: Str, is_quoted: Bool) -> Item fails ParseError {
  claim scanner.remaining() <= old scanner.remaining()

  if not scanner.eat_token("=") {
    hint = if is_quoted { "" } else { ", which needs quotes if it has spaces or punctuation" }
    fail scanner.error("expected \"=\" after an axis's name{hint}")
  }

  :named(NamedPick { name, pick: read_pick(edit scanner) })
}

fn read_pick(edit scanner: Scanner) -> Pick fails ParseError {
  claim scanner.remaining() <= old scanner.remaining()

  _ = scanner.skip_to_token()
  start = scanner.offset()
  first = read_number(edit scanner)
  if scanner.eat_token(":") {
    stop = read_number(edit scanner)
    step: Step = if scanner.eat_token(":") { read_step(edit scanner) } else { 1 }
    return :range(Range { start: first?.value, stop: stop?.value, step })
  }

  index = first else fail scanner.error("expected an index or a range")
  if not index.is_exact {
    fail scanner.error_at(start, "this index is outside any array")
  }

  :index(index.value)
}

fn read_step(edit scanner: Scanner) -> Step fails ParseError {
  claim scanner.remaining() <= old scanner.remaining()

  _ = scanner.skip_to_token()
  start = scanner.offset()
  step = read_number(edit scanner) else return 1
  Step.of(step.value) else fail scanner.error_at(start, "a step can't be 0")
}

// Returns none if no number comes next.
fn read_number(edit scanner: Scanner) -> Number? fails ParseError {
  claim scanner.remaining() <= old scanner.remaining()

  _ = scanner.skip_to_token()
  start = scanner.offset()
  is_negative = scanner.eat("-")
  has_sign = is_negative or scanner.eat("+")
  if scanner.eat_while(digits).is_empty() {
    if has_sign { fail scanner.error("expected a digit") }
    return none
  }

  if scanner.text_since(start).to_int() is some(value) { return Number { value, is_exact: true } }
  Number { value: if is_negative { Int.min_value() } else { Int.max_value() }, is_exact: false }
}
