// A plate, with a helping on it for each line of a recipe, in proportion to what that line costs.
import ../book
import ../rules/costing
import ../rules/items { Line }

const colors: [Literal] = [
  "#b5432e", "#e0a030", "#6f9a4a", "#7b3f61", "#e07b4c", "#3f7f86", "#c9b458", "#8a5a3c", "#d4798f",
  "#5b6fa8",
]

pub fn line_color(position: Int) -> Literal { colors[position % colors.size] }

// Both are percents of the way round.
data Helping { start: F64, length: F64 }

fn helpings(costs: [F64]) -> List<Helping> {
  total = costs.sum()
  var found = List<Helping>(), start = 0.0
  if total == 0.0 { return found }
  for cost in costs {
    length = cost / total * 100.0
    found.push(Helping { start, length })
    start += length
  }

  found
}

// The children go in the middle of the plate.
pub view Plate(lines: [Line], children: view()) {
  live costs = lines.map(line => costing.line_cost(book.kitchen, book.costs, line).known.to_float())

  <div class="plate">
    <svg viewBox="-50 -50 100 100" aria-hidden="true">
      <circle class="band" r="47"/>
      <circle class="band thin" r="45"/>
      <circle class="well" r="38.5"/>
      for at, helping in helpings(@costs) key at {
        <circle
          class="helping"
          r="29"
          pathLength="100"
          stroke={line_color(at)}
          stroke-dasharray="0 {helping.start.to_fixed(1)} {helping.length.to_fixed(1)} 100"
        />
      }
    </svg>
    <div class="middle">children()</div>
  </div>
}
