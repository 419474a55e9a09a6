// The teacher's key: the answer, the most tempting wrong answer, and what each socket reaches.
import markup
import ./darkness
import ./drawing { Frame, faint_ink, lamp_color, lamplight, number, x_of, y_of }
import ./labels { Circle }
import ./lamps { Socket }
import ./overlay
import ./puzzle { Puzzle }
import ./puzzle_id { PuzzleId }
import ./socket_marks

const lamp_colors: List<Text> = [lamp_color, "#1f8fdd", "#e5487f", "#22a565", "#8d5be0"]
const shade = "#3c3757"

// Each of the answer's lamps keeps one color all over the page.
fn color_of(puzzle: Puzzle, socket: Socket) -> Text? {
  lamps.sockets(puzzle.answer).find(socket).map(rank => lamp_colors[rank])
}

fn lit_polygon(puzzle: Puzzle, socket: Socket, color: Str, opacity: F64) -> Html {
  corners = drawing.points(puzzle.division.reaches[socket].outline())
  "<polygon class='reach' points='{corners}' fill='{color}' fill-opacity='{number(opacity)}'/>\n"
}

// The color fades away from the lamp, since flat tints turn to mud where several overlap.
fn glow(puzzle: Puzzle, socket: Socket, color: Str) -> Html {
  reach = puzzle.division.reaches[socket]
  lamp = reach.lamp.position()
  """
    <radialGradient id="glow-{socket}" gradientUnits="userSpaceOnUse" cx="{x_of(lamp)}" cy="{y_of(lamp)}" r="16">
    <stop stop-color="{color}" stop-opacity="0.7"/>
    <stop offset="0.3" stop-color="{color}" stop-opacity="0.3"/>
    <stop offset="1" stop-color="{color}" stop-opacity="0.15"/>
    </radialGradient>
    {lit_polygon(puzzle, socket, "url(#glow-{socket})", 1.0)}<path d="{drawing.lines(reach.shadow_edges())}" stroke="{color}" stroke-width="0.07"/>

    """
}

// Far from its lamp a glow is nearly white, so floor that has no other light gets a second coat.
fn second_coat(puzzle: Puzzle, socket: Socket, color: Str) -> Html {
  alone = puzzle.division.pieces.filter(piece => piece.lit_by & puzzle.answer == lamps.only(socket))
  "<path class='alone' d='{drawing.patches(alone)}' fill='{color}' fill-opacity='0.3'/>\n"
}

fn answer_panel(puzzle: Puzzle) -> Html {
  var marks = List<Html>()
  for rank, socket in lamps.sockets(puzzle.answer) {
    marks.push(second_coat(puzzle, socket, lamp_colors[rank]))
    marks.push(glow(puzzle, socket, lamp_colors[rank]))
  }

  marks.append(socket_marks.on_answer(puzzle.division, socket => color_of(puzzle, socket)))
  frame = Frame { left: 6.0, top: 29.0, square: 3.9 }
  """
    <text x="4" y="21" font-size="4.6" font-weight="bold">The answer: {lamps.names(puzzle.answer)}</text>
    <text x="4" y="26" font-size="3.2">Each color is one lamp’s reach. No other {puzzle.lamp_count()} sockets light it all, and no fewer do.</text>
    {drawing.plan("answer", puzzle.division.shop, frame, "white", "{marks}")}
    """
}

fn tempting_panel(puzzle: Puzzle) -> Html {
  ring = Circle { center: puzzle.dark_corner.center, radius: 1.2 }
  marks = overlay.wrong_answer(puzzle.division, puzzle.tempting, [ring])

  // The ring may stick out 3.7 mm beyond the grid, so the words above and below leave it that much.
  frame = Frame { left: 6.0, top: 146.2, square: 3.9 }
  """
    <text x="4" y="136.5" font-size="4.6" font-weight="bold">The tempting mistake: {lamps.names(puzzle.tempting)}</text>
    <text x="4" y="141.5" font-size="3.2">It lights {darkness.percent_lit(puzzle.division, puzzle.tempting)} of the floor, but look in the ring. The dashed lines show why.</text>
    {drawing.plan("tempting", puzzle.division.shop, frame, lamplight, marks)}
    """
}

fn thumbnail(puzzle: Puzzle, socket: Socket) -> Html {
  lamp = puzzle.division.reaches[socket].lamp.position()
  color = color_of(puzzle, socket)
  marks: Html = """
    {lit_polygon(puzzle, socket, "white", 1.0)}
    {lit_polygon(puzzle, socket, color else lamplight, if color is none { 1.0 } else { 0.7 })}
    {socket_marks.on_thumbnail(lamp)}
    """

  frame = Frame {
    left: 131.0 + 29.0 * F64(socket % 2),
    top: 33.0 + 37.0 * F64(socket / 2),
    square: 0.9,
  }

  note = if color is none { "" } else { " is in the answer" }
  """
    <text x="{number(frame.left)}" y="{number(frame.top - 1.5)}" font-size="2.8"><tspan font-size="3.8" font-weight="bold">{lamps.letter(socket)}</tspan>{note}</text>
    {drawing.plan("socket-{lamps.letter(socket)}", puzzle.division.shop, frame, shade, marks)}
    """
}

pub fn draw(puzzle: Puzzle, id: PuzzleId) -> Html {
  thumbnails = List.filled_by(puzzle.division.reaches.size, socket => thumbnail(puzzle, socket))
  body: Html = """
    {answer_panel(puzzle)}
    {tempting_panel(puzzle)}
    <path d="M128.5 17V251" stroke="{faint_ink}" stroke-width="0.15"/>
    <text x="131" y="21" font-size="4.6" font-weight="bold">Each socket’s reach</text>
    {thumbnails}
    """

  drawing.page("Light the Whole Shop: Key", id, body)
}
