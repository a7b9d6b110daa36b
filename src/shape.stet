// The sizes and names of an array's axes.

must not panic

import ./printer { axis_label, name_text }
import ./span { Count }

pub data Dimension { size: Count, name: Text? = none }

// The slowest-changing axis comes first. A shape with no axes is a single element's.
pub data Shape { dimensions: List<Dimension> }

// A shape whose axes have no names. For sizes that come from a file, use `from_sizes`.
pub fn Shape.new(sizes: [Count]) -> Shape {
  claim result.sizes() == sizes and every dimension in result.dimensions { dimension.name is none }

  Shape { dimensions: sizes.map(size => Dimension { size }) }
}

// A shape from each axis's name and size, as in Shape.named([("lat", 180), ("lon", 360)]).
// For sizes that come from a file, use `from_named_sizes`.
pub fn Shape.named(axes: [(Str, Count)]) -> Shape {
  claim result.dimensions.size == axes.size
  claim every k, dimension in result.dimensions {
    dimension.name == axes[k].0 and dimension.size == axes[k].1
  }

  Shape { dimensions: axes.map(((name, size)) => Dimension { size, name }) }
}

// The `axis` counts from 0.
pub data NegativeSize { size: Int, axis: Count, name: Text? }

pub NegativeSize is Shown {
  fn text(self) -> Text {
    "the size of axis {axis_label(@axis, @name)} is {@size}, but must be at least 0"
  }
}

// A shape whose axes have no names, from numbers that nobody has checked, such as a file header's.
pub fn Shape.from_sizes(sizes: [Int]) -> Shape fails NegativeSize {
  claim fails == any size in sizes { size < 0 }
  claim if succeeds {
    result.dimensions.size == sizes.size and every k, dimension in result.dimensions {
      dimension.name is none and dimension.size == sizes[k]
    }
  }

  claim if fails NegativeSize(error) { is_first_negative(error, sizes) and error.name is none }

  Shape.from_named_sizes(sizes.map(size => (none, size)))
}

// The same, from each axis's name and size. A name can be none, since a file may only name some.
pub fn Shape.from_named_sizes(axes: [(Str?, Int)]) -> Shape fails NegativeSize {
  claim fails == any axis in axes { axis.1 < 0 }
  claim if succeeds {
    result.dimensions.size == axes.size and every k, dimension in result.dimensions {
      dimension.name == axes[k].0 and dimension.size == axes[k].1
    }
  }

  claim if fails NegativeSize(error) {
    is_first_negative(error, axes.map(axis => axis.1)) and error.name == axes[error.axis].0
  }

  if axes.find_where(((_, size)) => size < 0) is some(axis) {
    (name, size) = axes[axis]
    fail NegativeSize { size, axis, name }
  }

  Shape { dimensions: axes.map(((name, size)) => Dimension { size, name }) }
}

pub fn Shape.sizes(self) -> List<Count> {
  claim result.size == @dimensions.size and every k, size in result { size == @dimensions[k].size }

  @dimensions.map(dimension => dimension.size)
}

// As in `(time=12, "sea level"=3, 360)`. A name is written as it is in a selection.
pub Shape is Shown {
  fn text(self) -> Text {
    parts = @dimensions.map(dimension => {
      name = dimension.name else return "{dimension.size}"
      "{name_text(name)}={dimension.size}"
    })

    "({parts.join(", ")})"
  }
}

// These are for use in claims.

pub spec fn is_first_negative(error: NegativeSize, sizes: [Int]) -> Bool {
  sizes.get(error.axis) == error.size
    and error.size < 0
    and every k in 0..error.axis { sizes[k] >= 0 }
}

// Whether the axes are the same, except that some may be larger.
pub spec fn is_grown_from(grown: [Dimension], before: [Dimension]) -> Bool {
  grown.size == before.size and every k, dimension in before {
    grown[k].name == dimension.name and grown[k].size >= dimension.size
  }
}
