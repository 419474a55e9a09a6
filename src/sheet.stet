// The pupil's sheet. It's given only the plan, the sockets and two numbers, and no text, so it
// can't be handed the answer to print. The sheet with the hint also gets the sockets to cross out.
import markup
import ./dots
import ./drawing { Frame, faint_ink, ink, number }
import ./geometry { Point, Position }
import ./labels { Circle }
import ./lamps { Lamps }
import ./puzzle_id { PuzzleId }
import ./shop { Shop }
import ./socket_marks

pub const floor_color = "#fffdf7"
pub const frame = Frame { left: 5.0, top: 48.0, square: 6.0 }
const dot_radius_mm = dots.radius * frame.square

expect dot_radius_mm * 2.0 == 3.0

// Where a pupil writes their answer, with a box for each lamp.
pub fn answer_line(lamp_count: Int) -> Html {
  var boxes = List<Html>()
  for index in 0..lamp_count {
    boxes.push("""
      <rect x="{50 + 15 * index}" y="214" width="12" height="12" rx="1.5" fill="none" stroke="{ink}" stroke-width="0.35"/>

      """)
  }

  """
    <text x="4" y="221.5" font-size="4.4" font-weight="bold">Put the lamps in</text>
    {boxes}
    """
}

// The ends of one stroke, and then of the other. They reach well past the socket's ring, since a
// cross inside a ring is the sign for a lamp.
fn cross_tips(socket: Point) -> List<Position> {
  center = socket.position()
  [(-0.55, -0.55), (0.55, 0.55), (-0.55, 0.55), (0.55, -0.55)].map(((x, y)) => Position {
    x: center.x + x,
    y: center.y + y,
  })
}

fn cross(socket: Point) -> Html {
  tips = cross_tips(socket)
  """
    <path class="cross" d="M{drawing.points(tips[..2])}M{drawing.points(tips[2..])}" stroke="{ink}" stroke-width="0.15" stroke-linecap="round"/>

    """
}

// Letters keep clear of the crosses' tips.
fn sockets_and_crosses(plan: Shop, sockets: [Point], crossed: Lamps) -> List<Html> {
  crosses = lamps.sockets(crossed).map(socket => sockets[socket])
  tips = crosses.flat_map(place => cross_tips(place)).map(center => Circle { center, radius: 0.1 })
  socket_marks.on_sheet(plan, sockets, tips) + crosses.map(place => cross(place))
}

// The ordinary sheet crosses nothing out.
pub fn draw(plan: Shop, sockets: [Point], id: PuzzleId, crossed: Lamps = 0) -> Html {
  marks = sockets_and_crosses(plan, sockets, crossed)
  hint_line: Html = if crossed == 0 {
    ""
  } else {
    """
      <text x="4" y="211" font-size="4" font-weight="bold">You won't need the crossed-out sockets.</text>
      """
  }

  body: Html = """
    <text x="124" y="11" font-size="3.6">Name</text>
    <path d="M135 11.5H186" stroke="{faint_ink}" stroke-width="0.25"/>
    <g font-size="4">
    <text x="4" y="22">This shop has {sockets.size} lamp sockets, but the shopkeeper can afford only {id.lamp_count} lamps.</text>
    <text x="4" y="28" font-weight="bold">Which {id.lamp_count} sockets will light every corner of the floor?</text>
    <text x="4" y="34">Light goes in straight lines from the center of a socket. Walls and shelves (the solid blocks)</text>
    <text x="4" y="40">stop it, and it doesn’t bounce. Rule a line from a socket past a corner to see where a shadow falls.</text>
    </g>
    {drawing.plan("puzzle", plan, frame, floor_color, "{marks}")}{hint_line}
    {answer_line(id.lamp_count)}
    <g font-size="3.6">
    <text x="4" y="235">There is just one answer, and fewer lamps won’t do.</text>
    <text x="4" y="241">Every wrong choice leaves a dark patch with room for this dot:</text>
    <circle cx="108" cy="239.8" r="{number(dot_radius_mm)}"/>
    </g>
    """

  drawing.page("Light the Whole Shop", id, body)
}
