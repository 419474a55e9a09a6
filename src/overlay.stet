// The marks that go over a painted plan. Each has a white edge, so that it reads on any paint.
import markup
import ./division { Division }
import ./drawing { ink, x_of, y_of }
import ./geometry { Position }
import ./lamps { Lamps, Socket }

fn label(place: Position, words: Str, color: Str) -> Html {
  """
    <text x="{x_of(place)}" y="{y_of(place)}" dy="0.3" font-size="0.85" font-weight="bold" text-anchor="middle" fill="{color}" stroke="white" stroke-width="0.24" stroke-linejoin="round" paint-order="stroke">{words}</text>

    """
}

// A lamp is a solid disc. An empty socket is smaller and open, so that it hides little darkness.
fn socket_mark(center: Position, lamp_color: Text?) -> Html {
  (x, y, radius) = (x_of(center), y_of(center), if lamp_color is none { "0.3" } else { "0.42" })
  """
    <circle cx="{x}" cy="{y}" r="{radius}" fill="none" stroke="white" stroke-width="0.18"/>
    <circle class="socket" cx="{x}" cy="{y}" r="{radius}" fill="{lamp_color else "none"}" stroke="{ink}" stroke-width="0.06"/>
    <circle cx="{x}" cy="{y}" r="0.07" stroke="white" stroke-width="0.08" paint-order="stroke"/>

    """
}

// All the sockets with their letters, and a lamp in each of the chosen ones.
pub fn sockets(division: Division, chosen: Lamps, color: fn(Socket) -> Text) -> List<Html> {
  var marks = List<Html>()
  for socket, place in division.sockets() {
    (kind, lamp_color): (Text, Text?) = if lamps.has(chosen, socket) {
      ("lamp", color(socket))
    } else {
      ("empty", none)
    }

    letter = label(drawing.letter_position(division.shop, place), lamps.letter(socket), ink)
    marks.push("<g class='{kind}'>{socket_mark(place.position(), lamp_color)}{letter}</g>\n")
  }

  marks
}
