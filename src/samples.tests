// The shops and puzzles that several modules' tests share.
import ./division { Division }
import ./geometry { Point }
import ./puzzle { Puzzle }
import ./puzzle_id { PuzzleId }
import ./shop { Shop }

pub fn at(x: Int, y: Int) -> Point { Point { x, y } }
pub fn ring(corners: [(Int, Int)]) -> List<Point> { corners.map(((x, y)) => at(x, y)) }

pub fn box(left: Int, bottom: Int, right: Int, top: Int) -> List<Point> {
  ring([(left, bottom), (right, bottom), (right, top), (left, top)])
}

pub fn shop_of(take outline: List<Point>, take shelves: List<List<Point>> = []) -> Shop {
  Shop.of(outline, shelves) else panic("the sample isn't a valid shop")
}

// A coordinate inside the shops that are 12 squares wide. There are so few that drawn sockets are
// often in line with corners and walls.
pub type Small = Int where 1 <= it <= 11

// A socket at each of these places that's on open floor.
pub fn sockets_in(shop: Shop, places: [(Small, Small)]) -> List<Point> {
  places.map(((x, y)) => at(x, y)).filter(socket => shop.is_open_floor(socket))
}

// For a test that has to name its puzzle, and doesn't mind how.
pub const id = PuzzleId { seed: 7, lamp_count: 3 }

// A square of 12, with a square shelf of 4 in the middle.
pub fn island() -> Shop { shop_of(box(0, 0, 12, 12), [box(4, 4, 8, 8)]) }

// A square of 12, less its upper right quarter.
pub fn elbow() -> Shop {
  shop_of(ring([(0, 0), (12, 0), (12, 6), (6, 6), (6, 12), (0, 12)]))
}

pub fn elbow_sockets() -> List<Point> { [at(2, 11), at(3, 3), at(7, 1)] }

// The answer is B, and the tempting C leaves 3.6 of the 108 squares dark. Spot 1 is up the elbow's
// arm, and lit by AB. Spot 2 is along it, and lit by BC.
pub fn elbow_puzzle() -> Puzzle { Puzzle.of(Division.of(elbow(), elbow_sockets())) }

// Slanted walls, alcoves and shelves, with many corners in line with each other.
pub fn awkward() -> Shop {
  shop_of(
    ring([
      (2, 0),
      (6, 0),
      (6, 2),
      (8, 2),
      (8, 0),
      (12, 0),
      (12, 4),
      (10, 6),
      (12, 8),
      (12, 12),
      (6, 12),
      (4, 12),
      (4, 10),
      (0, 10),
      (0, 2),
    ]),
    [box(2, 4, 4, 8), ring([(6, 4), (8, 6), (7, 7), (5, 5)]), ring([(6, 9), (10, 9), (8, 10)])],
  )
}

// A shop of full size, which the search once made. With all 12 sockets, the answer is A, D, H and
// I.
pub fn furnished() -> Shop {
  south = ring([(4, 9), (8, 9), (8, 4), (11, 4), (11, 0), (14, 0), (14, 4), (18, 4), (18, 2)])
  east = ring([(23, 0), (23, 4), (26, 4), (26, 7), (29, 6), (29, 14), (26, 13), (26, 19), (23, 19)])
  north = ring([(23, 22), (21, 22), (23, 25), (19, 25), (17, 22), (4, 22)])
  counter = ring([(14, 8), (21, 8), (21, 9), (15, 9), (15, 12), (14, 12)])
  shop_of(south + east + north, [counter, box(8, 14, 13, 16), box(7, 19, 11, 20)])
}

// Some of that shop's sockets, by their letters.
pub fn furnished_sockets(letters: Str = "ABCDEFGHIJKL") -> List<Point> {
  west = ring([(5, 15), (7, 10), (9, 21), (11, 13), (12, 17), (16, 16)])
  east = ring([(16, 7), (17, 21), (21, 4), (23, 16), (24, 11), (28, 10)])
  letters.bytes.map(letter => (west + east)[letter - 'A'])
}

pub fn furnished_puzzle(letters: Str = "ABCDEFGHIJKL") -> Puzzle {
  Puzzle.of(Division.of(furnished(), furnished_sockets(letters)))
}
