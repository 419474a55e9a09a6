// What's laid over a plan to point out its spots: a wrong answer's ringed darkness, and numbers.
import markup
import ./darkness
import ./division { Division }
import ./drawing { alert, number, x_of, y_of }
import ./labels { Circle }
import ./lamps { Lamps }
import ./socket_marks

// Both dark and white, to read on any paint.
fn ring(circle: Circle) -> Html {
  (x, y, radius) = (x_of(circle.center), y_of(circle.center), number(circle.ring_radius()))
  """
    <circle cx="{x}" cy="{y}" r="{radius}" fill="none" stroke="white" stroke-width="{number(labels.ring_width)}"/>
    <circle class="ring" cx="{x}" cy="{y}" r="{radius}" fill="none" stroke="{alert}" stroke-width="0.13"/>

    """
}

// What a wrong answer leaves dark, with rings over that, and the sockets over both.
pub fn wrong_answer(division: Division, chosen: Lamps, rings: [Circle]) -> Html {
  darkness.draw(division, chosen, clip => {
    """
      {rings.map(circle => ring(circle))}
      {socket_marks.on_darkness(division, chosen, rings, clip)}
      """
  })
}

// Each circle's number, with a line from one to the other, since circles may be close together.
pub fn numbers(division: Division, circles: [Circle], spot_numbers: [Int]) -> List<Html> {
  var marks = List<Html>()
  for index, place in labels.for_circles(division.shop, division.sockets(), circles) {
    (from, to) = labels.pointer(circles[index], place)
    marks.push("""
      <g class="number"><path d="M{drawing.points([from, to])}" stroke="{alert}" stroke-width="0.1"/>
      {drawing.label(place, "{spot_numbers[index]}", alert)}</g>

      """)
  }

  marks
}
