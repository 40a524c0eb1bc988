// What the tests share: items that are labeled with a color, and a filter that picks some colors.
import ./view { Filter }

pub type Color = red | green | blue

pub data Colors { wanted: List<Color> }

pub Colors is Filter<Color> {
  fn matches(self, labels: Color) -> Bool { @wanted.has(labels) }
}

pub const only_red = Colors { wanted: [:red] }
pub const not_blue = Colors { wanted: [:red, :green] }
