// What every page is drawn with: the colors, the page itself and the shop's plan. A page is
// measured in millimeters, and a plan on it in squares.
import markup
import ./division { Piece }
import ./geometry { Point, Position, Segment }
import ./puzzle_id { PuzzleId }
import ./shop { Shop }

pub const ink = "#26222e"
pub const faint_ink = "#6b6675"
pub const alert = "#d6261c"
pub const lamp_color = "#f59300"
pub const lamplight = "#fff0b8"

// Mid tones, so that darkness beside a wall or a shelf still stands out in a black and white copy.
const wall_color = "#85808f"
const shelf_color = "#b07d4f"

// The page fits on both A4 and US Letter, with margins of 10 mm.
pub fn page(title: Str, id: PuzzleId, body: Html) -> Html {
  """
    <svg xmlns="http://www.w3.org/2000/svg" width="190mm" height="256mm" viewBox="0 0 190 256" font-family="Helvetica, Arial, sans-serif" fill="{ink}">
    <title>{title}</title>
    <rect width="190" height="256" fill="white"/>
    <text x="4" y="11" font-family="Georgia, serif" font-size="8.5" font-weight="bold">{title}</text>
    {body}
    <text x="4" y="254" font-size="2.8" fill="{faint_ink}">{id.caption()}</text>
    </svg>

    """
}

pub fn number(value: F64) -> Text { "{(value * 10_000.0).round() / 10_000.0 + 0.0}" }

// SVG's y runs down the page, and the plan's runs up.
pub fn x_of(position: Position) -> Text { number(position.x) }
pub fn y_of(position: Position) -> Text { number(F64(shop.height) - position.y) }

pub fn points(corners: [Position]) -> Text {
  corners.map(corner => "{x_of(corner)},{y_of(corner)}").join(" ")
}

// The `d` of a path.
pub fn lines(segments: [Segment]) -> Text {
  segments.map(segment => "M{points([segment.from.position(), segment.to.position()])}").join("")
}

// The `d` of one path for all the pieces, since separate shapes would show seams.
pub fn patches(pieces: [Piece]) -> Text {
  pieces.map(piece => "M{points(piece.shape.outline())}Z").join("")
}

fn grid_points(corners: [Point]) -> Text { points(corners.map(corner => corner.position())) }

// Where a plan's top left corner is on the page, and how many millimeters wide a square is.
pub data Frame { left: F64, top: F64, square: F64 }

// Draws the shop, with `marks` on its floor. The outer wall's thickness is hidden under the floor
// and shelves have no border, so a corner is exactly where a ruler finds it.
pub fn plan(id: Str, plan: Shop, frame: Frame, floor_color: Str, marks: Html) -> Html {
  outline = grid_points(plan.outline)
  var shelves = List<Html>()
  for shelf in plan.shelves {
    shelves.push("<polygon class='shelf' points='{grid_points(shelf)}' fill='{shelf_color}'/>\n")
  }

  """
    <g id="{id}" transform="translate({number(frame.left)} {number(frame.top)}) scale({number(frame.square)})">
    <polygon points="{outline}" fill="none" stroke="{wall_color}" stroke-width="0.55" stroke-linejoin="round"/>
    <polygon class="floor" points="{outline}" fill="{floor_color}"/>
    {shelves}{marks}</g>

    """
}

// A letter or a number on a plan, with a white edge so that it reads on any paint.
pub fn label(place: Position, words: Str, color: Str) -> Html {
  """
    <text x="{x_of(place)}" y="{y_of(place)}" dy="0.3" font-size="0.85" font-weight="bold" text-anchor="middle" fill="{color}" stroke="white" stroke-width="0.4" stroke-linejoin="round" paint-order="stroke">{words}</text>

    """
}

expect number(2.0) == "2" and number(1.0 / 3.0) == "0.3333" and number(-1e-9) == "0"
expect points([Position { x: 1.5, y: 0.0 }, Position { x: 2.0, y: 26.0 }]) == "1.5,26 2,0"
