// Divides the floor by the lit polygons, into pieces that each lamp lights wholly or not at all.
import ./convex { Convex }
import ./lamps { Lamps, Socket }
import ./light { Reach }
import ./shop { Shop }

// Areas are kept in whole units so that sums of them compare exactly. A sliver may round to 0, so
// an area never decides whether the floor is lit.
pub const units_per_square = 1_000_000

pub type Area = Int where 0 <= it <= shop.width * shop.height * units_per_square

pub data Piece { shape: Convex, area: Area, lit_by: Lamps }

pub fn Piece.of(take shape: Convex, lit_by: Lamps) -> Piece {
  area = (shape.area() * F64(units_per_square)).round().to_int() else panic("an area is finite")
  Piece { shape, area, lit_by }
}

pub fn unlit_floor(shop: Shop) -> List<Piece> { shop.floor().map(shape => Piece.of(shape, 0)) }

// Divides the pieces further, by what one more socket reaches.
pub fn add_socket(pieces: [Piece], socket: Socket, reach: Reach) -> List<Piece> {
  edges = reach.shadow_edges()
  var divided = List<Piece>()
  for piece in pieces {
    for part in take piece.shape.cut(edges) {
      // No shadow's edge runs through the part now, so one point inside it speaks for them all.
      is_lit = reach.contains(part.inner_point())
      divided.push(
        Piece.of(part, if is_lit { piece.lit_by | lamps.only(socket) } else { piece.lit_by })
      )
    }
  }

  divided
}

// Each socket is numbered by its place in `reaches`.
pub fn divide(shop: Shop, reaches: [Reach]) -> List<Piece> {
  require reaches.size <= lamps.socket_count

  var pieces = unlit_floor(shop)
  for socket, reach in reaches { pieces = add_socket(pieces, socket, reach) }
  pieces
}
