// The page that goes back to a pupil for another try. It's given one pupil and where their missed
// spots are, and not the answer, a spot's sockets or the class, so it can't be handed them to
// print.
import markup
import ./class_list { Pupil }
import ./darkness
import ./division { Division }
import ./drawing { lamplight, number }
import ./labels { Circle }
import ./lamps
import ./marking { Miss }
import ./overlay
import ./puzzle_id { PuzzleId }
import ./sheet

const name_size = 6.5
const name_width = 182.0

// An SVG file can't measure its text, so this errs on the wide side for bold type. It's in ems.
table widest(character: Char) -> F64 {
  'm' or 'w' or 'M' or 'W' or '@' or '%' => 1.1
  ' ' or 'a'..='z' or '0'..='9'          => 0.72
  '!'..='~'                              => 0.86
  else                                   => 1.4
}

fn name_line(name: Str) -> Html {
  size = min(name_size, name_width / name.char_list().sum(character => widest(character)))
  """
    <text id="name" x="4" y="21.5" font-size="{number(size)}" font-weight="bold" xml:space="preserve" text-rendering="geometricPrecision">{name}</text>
    """
}

pub fn draw(division: Division, pupil: Pupil, missed: [Miss], id: PuzzleId) -> Html {
  rings = missed.map(miss => Circle { center: miss.center, radius: 0.85 })
  marks: Html = """
    {overlay.wrong_answer(division, pupil.chosen, rings)}
    {overlay.numbers(division, rings, missed.map(miss => miss.number))}
    """

  percent = darkness.percent_lit(division, pupil.chosen)
  body: Html = """
    {name_line(pupil.name)}
    <text x="4" y="29" font-size="4" font-weight="bold">You chose {lamps.names(pupil.chosen)}, which lights {percent} of the floor.</text>
    <text x="4" y="35" font-size="4">The dark floor gets none of your light, and each ring marks a spot that you missed.</text>
    <text x="4" y="41" font-size="4">The dashed lines run from a lamp past a corner, and show where the shadows fall.</text>
    {drawing.plan("retry", division.shop, sheet.frame, lamplight, marks)}
    {sheet.answer_line(id.lamp_count)}
    <text x="4" y="235" font-size="4">Which {id.lamp_count} sockets will light every corner of the floor?</text>
    """

  drawing.page("Light the Whole Shop: Try Again", id, body)
}
