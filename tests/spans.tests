// What a caller can do with a span. test/read_only_span.sh has what it can't.

import array_slice { Shape, Span, parse }
import bytes { Bytes }
import codec
import json { Json }

test "a caller can read, compare, print and make a span" {
  span = parse("1:4").resolve(Shape([10])).spans()[0]
  expect (span.start, span.step, span.count) == (1, 1, 3)
  expect span == Span(1, 1, 3) and span != Span(1, 1, 2)
  expect "{span}" == `Span { start: 1, step: 1, count: 3 }`
}

data Saved is Json, Bytes { span: Span }

// Callers keep spans in their own files, which a new form would make unreadable.
test "a span's saved form never changes" {
  saved = Saved { span: Span(4, -1, 5) }
  text = `{"span":{"start":4,"step":-1,"count":5}}`
  expect json.encode(saved) == text and json.decode<Saved>(text) == saved

  encoded = bytes.encode(saved)
  expect codec.hex(encoded) == "81c0ab83f4614bdd45e4042005"
  expect bytes.try_decode<Saved>(encoded) == saved
}

test "a saved span that breaks the rule for short spans is refused" {
  expect json.decode<Saved>(`{"span":{"start":4,"step":2,"count":1}}`) fails _
}
