// The sizes and names of an array's axes.

must not panic

import ./printer { name_text }
import ./span { Count }

pub data Dimension { size: Count, name: Text? = none }

// The slowest-changing axis comes first. A shape with no axes is a single element's.
pub data Shape { dimensions: List<Dimension> }

// A shape whose axes have no names.
pub fn Shape.new(sizes: [Count]) -> Shape {
  claim result.sizes() == sizes and every dimension in result.dimensions { dimension.name is none }

  Shape { dimensions: sizes.map(size => Dimension { size }) }
}

// A shape from each axis's name and size, as in Shape.named([("lat", 180), ("lon", 360)]).
pub fn Shape.named(axes: [(Str, Count)]) -> Shape {
  claim result.dimensions.size == axes.size
  claim every k, dimension in result.dimensions {
    dimension.name == axes[k].0 and dimension.size == axes[k].1
  }

  Shape { dimensions: axes.map(((name, size)) => Dimension { size, name }) }
}

pub fn Shape.sizes(self) -> List<Count> {
  claim result.size == @dimensions.size and every k, size in result { size == @dimensions[k].size }

  @dimensions.map(dimension => dimension.size)
}

// As in `(time=12, "sea level"=3, 360)`. A name is written as it is in a selection.
pub Shape is Shown {
  fn text(self) -> Text {
    parts = @dimensions.map(dimension => {
      name = dimension.name else return "{dimension.size}"
      "{name_text(name)}={dimension.size}"
    })

    "({parts.join(", ")})"
  }
}

// Whether the axes are the same, except that some may be larger.
pub spec fn is_grown_from(grown: [Dimension], before: [Dimension]) -> Bool {
  grown.size == before.size and every k, dimension in before {
    grown[k].name == dimension.name and grown[k].size >= dimension.size
  }
}
