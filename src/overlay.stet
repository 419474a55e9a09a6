// The marks that go over a painted plan. Each is both dark and white, to read on any paint.
import markup
import ./darkness
import ./division { Division }
import ./drawing { alert, ink, number, x_of, y_of }
import ./geometry { Position }
import ./labels { Circle }
import ./lamps { Lamps, Socket }

fn label(place: Position, words: Str, color: Str) -> Html {
  """
    <text x="{x_of(place)}" y="{y_of(place)}" dy="0.3" font-size="0.85" font-weight="bold" text-anchor="middle" fill="{color}" stroke="white" stroke-width="0.4" stroke-linejoin="round" paint-order="stroke">{words}</text>

    """
}

// A lamp is a solid disc. An empty socket is smaller and open.
fn socket_mark(center: Position, lamp_color: Text?) -> Html {
  (x, y, radius) = (x_of(center), y_of(center), if lamp_color is none { "0.3" } else { "0.42" })
  """
    <circle cx="{x}" cy="{y}" r="{radius}" fill="none" stroke="white" stroke-width="0.18"/>
    <circle class="socket" cx="{x}" cy="{y}" r="{radius}" fill="{lamp_color else "none"}" stroke="{ink}" stroke-width="0.06"/>
    <circle cx="{x}" cy="{y}" r="0.07" stroke="white" stroke-width="0.08" paint-order="stroke"/>

    """
}

// An empty socket with no white edge, which would hide too much of a small dark patch. It turns
// white where it's in the dark. The worst patch for it is the disc that it just fills, and it
// covers 32% of that, so there's no room for a thicker line or a smaller circle.
fn thin_socket_mark(center: Position) -> Html {
  (x, y) = (x_of(center), y_of(center))
  white: Html = """
    <circle cx="{x}" cy="{y}" r="0.34" fill="none" stroke="white" stroke-width="0.06"/>
    <circle cx="{x}" cy="{y}" r="0.06" fill="white"/>
    """

  """
    <circle class="socket" cx="{x}" cy="{y}" r="0.34" fill="none" stroke="{ink}" stroke-width="0.06"/>
    <circle cx="{x}" cy="{y}" r="0.06" fill="{ink}"/>
    {darkness.only_in_the_dark(white)}

    """
}

pub fn ring(circle: Circle) -> Html {
  (x, y, radius) = (x_of(circle.center), y_of(circle.center), number(circle.ring_radius()))
  """
    <circle cx="{x}" cy="{y}" r="{radius}" fill="none" stroke="white" stroke-width="{number(labels.ring_width)}"/>
    <circle class="ring" cx="{x}" cy="{y}" r="{radius}" fill="none" stroke="{alert}" stroke-width="0.13"/>

    """
}

// Each socket's mark, and its letter, which keeps out of the circles.
fn lettered(
  division: Division,
  chosen: Lamps,
  circles: [Circle],
  draw_mark: fn(Socket, Position) -> Html,
) -> List<Html> {
  places = division.sockets()
  letters = labels.for_sockets(division.shop, places, circles)
  var marks = List<Html>()
  for socket, place in places {
    is_lamp = lamps.has(chosen, socket)
    mark = draw_mark(socket, place.position())
    letter = label(letters[socket], lamps.letter(socket), ink)
    marks.push("<g class='{if is_lamp { "lamp" } else { "empty" }}'>{mark}{letter}</g>\n")
  }

  marks
}

// All the sockets of a plan that shows no darkness, with a lamp in each of the chosen ones.
pub fn sockets(
  division: Division,
  chosen: Lamps,
  circles: [Circle],
  color: fn(Socket) -> Text,
) -> List<Html> {
  lettered(division, chosen, circles, (socket, center) => {
    socket_mark(center, if lamps.has(chosen, socket) { color(socket) } else { none })
  })
}

// The same, to go over `darkness.draw`. All the empty sockets are drawn alike, and not just one
// that's in a ring, since that one may well be in the answer.
pub fn sockets_over_darkness(division: Division, chosen: Lamps, rings: [Circle]) -> List<Html> {
  lettered(division, chosen, rings, (socket, center) => {
    if lamps.has(chosen, socket) {
      socket_mark(center, drawing.lamp_color)
    } else {
      thin_socket_mark(center)
    }
  })
}

// Each circle's number, with a line from one to the other, since circles may be close together.
pub fn numbers(division: Division, circles: [Circle], spot_numbers: [Int]) -> List<Html> {
  var marks = List<Html>()
  for index, place in labels.for_circles(division.shop, division.sockets(), circles) {
    (from, to) = labels.pointer(circles[index], place)
    marks.push("""
      <g class="number"><path d="M{drawing.points([from, to])}" stroke="{alert}" stroke-width="0.1"/>
      {label(place, "{spot_numbers[index]}", alert)}</g>

      """)
  }

  marks
}
