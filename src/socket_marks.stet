// Draws sockets and their letters. Each pub function is named for the plan that it draws them on.
import markup
import ./darkness { Clip }
import ./division { Division }
import ./drawing { ink, x_of, y_of }
import ./geometry { Point, Position }
import ./labels { Circle }
import ./lamps { Lamps, Socket }
import ./shop { Shop }

// Draws each socket, given its center and the place for its letter, which keeps out of the circles.
fn lettered(
  plan: Shop,
  places: [Point],
  circles: [Circle],
  draw: fn(Socket, Position, Position) -> Html,
) -> List<Html> {
  letters = labels.for_sockets(plan, places, circles)
  List.filled_by(places.size, socket => draw(socket, places[socket].position(), letters[socket]))
}

// On the sheet and the hint's, each is a ring with a pinpoint at its center to lay the ruler on.
pub fn on_sheet(plan: Shop, places: [Point], keep_clear: [Circle]) -> List<Html> {
  lettered(plan, places, keep_clear, (socket, center, letter) => {
    """
      <circle class="socket" cx="{x_of(center)}" cy="{y_of(center)}" r="0.34" fill="white" stroke="{ink}" stroke-width="0.06"/>
      <circle cx="{x_of(center)}" cy="{y_of(center)}" r="0.07"/>
      <text x="{x_of(letter)}" y="{y_of(letter)}" dy="0.3" font-size="0.85" font-weight="bold" text-anchor="middle">{lamps.letter(socket)}</text>

      """
  })
}

// Both dark and white, to read on any paint.
fn white_edged(center: Position, radius: Str, fill: Str) -> Html {
  (x, y) = (x_of(center), y_of(center))
  """
    <circle cx="{x}" cy="{y}" r="{radius}" fill="none" stroke="white" stroke-width="0.18"/>
    <circle class="socket" cx="{x}" cy="{y}" r="{radius}" fill="{fill}" stroke="{ink}" stroke-width="0.06"/>
    <circle cx="{x}" cy="{y}" r="0.07" stroke="white" stroke-width="0.08" paint-order="stroke"/>

    """
}

// A lamp is a solid disc. An empty socket is smaller and open.
fn lamp(center: Position, color: Str) -> Html { white_edged(center, "0.42", color) }
fn empty(center: Position) -> Html { white_edged(center, "0.3", "none") }

// An empty socket with no white edge, which would hide too much of a small dark patch. It turns
// white where it's in the dark. The worst patch for it is the disc that it just fills, and it
// covers 32% of that, so there's no room for a thicker line or a smaller circle.
fn thin_empty(center: Position, clip: Clip) -> Html {
  (x, y) = (x_of(center), y_of(center))
  white: Html = """
    <circle cx="{x}" cy="{y}" r="0.34" fill="none" stroke="white" stroke-width="0.06"/>
    <circle cx="{x}" cy="{y}" r="0.06" fill="white"/>
    """

  """
    <circle class="socket" cx="{x}" cy="{y}" r="0.34" fill="none" stroke="{ink}" stroke-width="0.06"/>
    <circle cx="{x}" cy="{y}" r="0.06" fill="{ink}"/>
    {clip.only_in_the_dark(white)}

    """
}

// A mark and its letter, for any plan but the sheet's.
fn grouped(kind: Str, mark: Html, socket: Socket, letter: Position) -> Html {
  "<g class='{kind}'>{mark}{drawing.label(letter, lamps.letter(socket), ink)}</g>\n"
}

// On the key's picture of the answer, a socket that has a color holds a lamp of that color.
pub fn on_answer(division: Division, color_of: fn(Socket) -> Text?) -> List<Html> {
  lettered(division.shop, division.sockets(), [], (socket, center, letter) => {
    match color_of(socket) {
      some(color) => grouped("lamp", lamp(center, color), socket, letter)
      none => grouped("empty", empty(center), socket, letter)
    }
  })
}

// On the teacher's page of spots, they're all empty.
pub fn on_spot_map(division: Division, spots: [Circle]) -> List<Html> {
  lettered(division.shop, division.sockets(), spots, (socket, center, letter) => {
    grouped("empty", empty(center), socket, letter)
  })
}

// On the key's tempting mistake and a pupil's page, all the empty sockets are drawn alike, and not
// just one that's in a ring, since that one may well be in the answer.
pub fn on_darkness(division: Division, chosen: Lamps, rings: [Circle], clip: Clip) -> List<Html> {
  lettered(division.shop, division.sockets(), rings, (socket, center, letter) => {
    if lamps.has(chosen, socket) {
      grouped("lamp", lamp(center, drawing.lamp_color), socket, letter)
    } else {
      grouped("empty", thin_empty(center, clip), socket, letter)
    }
  })
}

// Each of the key's small plans has just one socket, with no letter.
pub fn on_thumbnail(center: Position) -> Html {
  """
    <circle cx="{x_of(center)}" cy="{y_of(center)}" r="0.8" fill="{ink}" stroke="white" stroke-width="0.3"/>
    """
}
