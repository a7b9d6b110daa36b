// The selection that goes in a link, which has to outlive the array's growth.

import array_slice { Shape, Span, View, parse }

fn grid(times: Size = 12) -> Shape { Shape.named([("time", times), ("lat", 180), ("lon", 360)]) }

// What a viewer puts in a link.
fn link(view: View) -> Text { "{view.selection()}" }

test "a link picks the times that the user saw, once there are more" {
  seen = parse("time=6:12").resolve(grid()).select(parse("lat=-1"))
  later = parse(link(seen)).resolve(grid(times: 24))
  expect "{later.shape()}" == "(time=6, lon=360)"
  expect later.spans() == [Span(6, 1, 6), Span(179, 1, 1), Span(0, 1, 360)]
}
