// Generated charts for the other tests. They have few yarns, so that rows often share them.
import ./charts { Chart }

type Shade = Int where 0 <= it < 4
type SmallWidth = Int where 1 <= it <= 18

pub data Sample { width: SmallWidth, rows: List<List<Shade>> } where rows.size > 0

// Rows are cut to the width, or filled out with the background.
pub fn Sample.chart(self) -> Chart {
  symbols = ".#o█".char_list()
  rows = @rows.map(shades => List.filled_by(@width, at => symbols[shades.get(at) else 0]))
  Chart { width: @width, rows }
}
