// Divides the floor by the lit polygons, into pieces that each lamp lights wholly or not at all.
import ./convex { Convex }
import ./geometry { Point }
import ./lamps { Lamps }
import ./light { Reach }
import ./shop { Shop }

// Areas are kept in whole units so that sums of them compare exactly. A sliver may round to 0, so
// an area never decides whether the floor is lit.
pub const units_per_square = 1_000_000

pub type Area = Int where 0 <= it <= shop.width * shop.height * units_per_square

pub data Piece { shape: Convex, area: Area, lit_by: Lamps }

pub fn Piece.of(take shape: Convex, lit_by: Lamps) -> Piece {
  area = (shape.area() * F64(units_per_square)).round().to_int() else panic("an area is finite")
  Piece { shape, area, lit_by }
}

pub type Division {
  pub readonly shop: Shop,
  pub readonly reaches: List<Reach>,  // one for each socket, in order
  pub readonly pieces: List<Piece>,
}

pub fn Division.of(shop: Shop, sockets: [Point]) -> Division {
  claim result.reaches.size == sockets.size

  pieces = shop.floor().map(shape => Piece.of(shape, 0))
  var division = Division { shop, reaches: [], pieces }
  for socket in sockets { division = division.with_socket(socket) }
  division
}

// Divides the pieces further, by what one more socket reaches.
pub fn Division.with_socket(self, socket: Point) -> Division {
  require @reaches.size < lamps.socket_count

  claim result.reaches.size == @reaches.size + 1

  reach = Reach.of(@shop, socket)
  edges = reach.shadow_edges()
  var pieces = List<Piece>()
  for piece in @pieces {
    for part in take piece.shape.cut(edges) {
      // No shadow's edge runs through the part now, so one point inside it speaks for them all.
      added = if reach.contains(part.inner_point()) { lamps.only(@reaches.size) } else { 0 }
      pieces.push(Piece.of(part, piece.lit_by | added))
    }
  }

  Division { shop: copy @shop, reaches: copy @reaches + [reach], pieces }
}

pub fn Division.sockets(self) -> List<Point> { @reaches.map(reach => reach.lamp) }

// The floor that these lamps leave dark.
pub fn Division.dark_pieces(self, chosen: Lamps) -> List<Piece> {
  @pieces.filter(piece => not lamps.share_any(piece.lit_by, chosen))
}
