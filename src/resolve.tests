import ./span { Span }

fn index(n: Int) -> Term { :pick(:index(n)) }

test "leading terms take the first axes, and trailing terms the last" {
  selection = Selection {
    leading: [:pick(:range(Range { start: 1, stop: -1 })), :new_axis],
    trailing: [index(-1)],
  }

  view = selection.resolve(Shape([10, 20, 30]))
  expect view.shape() == Shape([8, 1, 20]) and view.source() == Shape([10, 20, 30])
  expect view.spans() == [Span(1, 1, 8), Span(0, 1, 20), Span(29, 1, 1)]
}

test "a name picks its axis, and the others keep their names" {
  selection = Selection { named: [NamedPick { name: "lat", pick: :index(3) }] }
  view = selection.resolve(Shape.named([("time", 12), ("lat", 18), ("lon", 36)]))
  expect "{view.shape()}" == "(time=12, lon=36)"
  expect view.spans()[1] == Span(3, 1, 1)
}

test "an index outside its axis is an error" {
  selection = Selection { leading: [:new_axis, index(0), index(-4)] }
  expect selection.resolve(Shape([5, 3])) fails :outside(IndexOutside {
    index: -4,
    axis: 1,
    dimension: Dimension { size: 3, .. },
  })
}
