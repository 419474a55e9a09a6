// The floor that a set of lamps leaves dark, and how a page shows it.
import markup
import ./division { Division }
import ./drawing { alert }
import ./geometry { ExactPoint, Segment }
import ./lamps { Lamps }

const dark_color = "#0c0828"

// Rounded down, so that a wrong answer is never said to light 100%. It measures the shapes again,
// since the rounding in each `piece.area` can add up to enough to change the last digit.
pub fn percent_lit(division: Division, chosen: Lamps) -> Text {
  floor_area = division.pieces.sum(piece => piece.shape.area())
  dark_area = division.dark_pieces(chosen).sum(piece => piece.shape.area())

  // The slack is more than floats can lose here, so that exactly 75% isn't called 74.99%.
  hundredths = ((1.0 - dark_area / floor_area) * 10_000.0 + 1e-8).floor().to_int()
    else panic("a shop has some floor")
  "{hundredths / 100}.{(hundredths % 100).zero_pad(2)}%"
}

// Each runs from a lamp past a corner, and stops at the last darkness that it borders.
fn ruler_lines(division: Division, chosen: Lamps) -> List<Segment> {
  dark = division.dark_pieces(chosen)
  var lines = List<Segment>()
  for socket in lamps.sockets(chosen) {
    reach = division.reaches[socket]
    for edge in reach.shadow_edges() {
      ends: List<ExactPoint> = dark.filter_map(piece => piece.shape.end_of_border(edge))
      last = ends.max_by(end => end.position().distance_to(reach.lamp.position())) else continue
      lines.push(Segment { ..edge, from: reach.lamp.exact(), to: last })
    }
  }

  lines
}

// The clip path of a page's dark floor. Only `draw` makes one, so no mark can be cut to a path that
// isn't on the page.
pub type Clip { id: Literal }

pub fn Clip.only_in_the_dark(self, marks: Html) -> Html { "<g clip-path='url(#{@id})'>{marks}</g>" }

// The dark floor, the dashed lines that bound it and the marks on top, to go on a plan. The floor's
// stroke is thinner than those lines. Without it, a screen shows hairs of light where many small
// pieces meet.
pub fn draw(division: Division, chosen: Lamps, marks_on_top: fn(Clip) -> Html) -> Html {
  clip = Clip { id: "darkness" }
  patches = drawing.patches(division.dark_pieces(chosen))
  """
    <clipPath id="{clip.id}"><path d="{patches}"/></clipPath>
    <path class="dark" d="{patches}" fill="{dark_color}" stroke="{dark_color}" stroke-width="0.03" stroke-linejoin="round"/>
    <path class="ruler" d="{drawing.lines(ruler_lines(division, chosen))}" stroke="{alert}" stroke-width="0.07" stroke-dasharray="0.3 0.15"/>
    {marks_on_top(clip)}
    """
}
