// The teacher's page of a marked class: where each spot is, and how many pupils missed it.
import markup
import ./dots
import ./drawing { Frame, alert, faint_ink, number, x_of, y_of }
import ./geometry { Position }
import ./labels { Circle }
import ./lamps
import ./overlay
import ./puzzle { Puzzle }
import ./puzzle_id { PuzzleId }
import ./sheet
import ./socket_marks

const frame = Frame { ..sheet.frame, top: 31.0 }

// The table is in blocks side by side, under the plan.
const blocks = 2
const table_top = 198.0
const table_height = 50.0

fn block_left(block: Int) -> F64 { 4.0 + 93.0 * F64(block) }

fn table_row(kind: Str, left: F64, y: F64, size: F64, cells: [Text; 3]) -> Html {
  """
    <g class="{kind}" font-size="{number(size)}">
    <text x="{number(left + 9.0)}" y="{number(y)}" text-anchor="end">{cells[0]}</text>
    <text x="{number(left + 13.0)}" y="{number(y)}">{cells[1]}</text>
    <text x="{number(left + 56.0)}" y="{number(y)}" text-anchor="end">{cells[2]}</text>
    <path d="M{number(left)} {number(y + 0.36 * size)}h57" stroke="{faint_ink}" stroke-width="0.1"/>
    </g>

    """
}

// The rows close up if there are too many to fit.
fn spot_table(puzzle: Puzzle, miss_counts: [Int]) -> Html {
  rows = puzzle.spots.size.ceil_div(blocks)
  row_height = min(6.0, table_height / F64(rows))
  var headings = List<Html>(), body = List<Html>()
  for index, spot in puzzle.spots {
    (left, row) = (block_left(index / rows), index % rows)
    if row == 0 {
      headings.push(table_row("heading", left, table_top, 3.6, ["Spot", "Lit by", "Missed by"]))
    }

    cells: [Text; 3] = ["{index + 1}", lamps.letters(spot.lit_by), "{miss_counts[index]}"]
    y = table_top + row_height * F64(row + 1)
    body.push(table_row("row", left, y, min(3.6, 0.7 * row_height), cells))
  }

  "<g id='table'><g font-weight='bold'>{headings}</g>{body}</g>"
}

fn dot(center: Position) -> Html {
  "<circle class='spot' cx='{x_of(center)}' cy='{y_of(center)}' r='{number(dots.radius)}' fill='{alert}'/>\n"
}

pub fn draw(puzzle: Puzzle, miss_counts: [Int], id: PuzzleId) -> Html {
  circles = puzzle.spots.map(spot => Circle { center: spot.center, radius: dots.radius })
  spot_numbers = List.filled_by(circles.size, index => index + 1)

  // The dots go on top, since one may stand on a socket.
  marks: Html = """
    {socket_marks.on_spot_map(puzzle.division, circles)}
    {overlay.numbers(puzzle.division, circles, spot_numbers)}
    {circles.map(circle => dot(circle.center))}
    """

  body: Html = """
    <text x="4" y="18.5" font-size="3.6">For the teacher. Each dot is a spot that only the sockets in its row of the table can light.</text>
    <text x="4" y="23.5" font-size="3.6">An answer lights the whole floor if it has a socket from every row, and otherwise it misses a spot.</text>
    {drawing.plan("spots", puzzle.division.shop, frame, sheet.floor_color, marks)}
    {spot_table(puzzle, miss_counts)}
    """

  drawing.page("Light the Whole Shop: Spots", id, body)
}
