import ./samples { at, box, ring }

fn floor_area(shop: Shop) -> F64 { shop.floor().sum(part => part.area()) }

test "the floor is the room less its shelves" {
  expect floor_area(samples.island()) == 128.0
  expect floor_area(samples.elbow()) == 108.0
  expect (floor_area(samples.awkward()) - 112.0).abs() < 1e-9
}

test "walls, shelves and the street aren't open floor" {
  shop = samples.island()
  expect shop.is_open_floor(at(2, 4)) and shop.is_open_floor(at(9, 8))
  expect not shop.is_open_floor(each(at(0, 0), at(0, 5), at(4, 6), at(6, 6), at(13, 4), at(-1, 0)))
}

test "the floor is on the left of every wall" {
  shop = samples.awkward()
  for wall in shop.walls {
    line = wall.line()
    middle = wall.from.plus(wall.to)
    left = ExactPoint { x: middle.x * 50 + line.a, y: middle.y * 50 + line.b, scale: 100 }
    expect shop.floor().any(part => part.contains(left))
  }
}

test "an outline that isn't a simple counterclockwise ring on the grid is refused" {
  outline = each(
    ring([]),
    ring([(0, 0), (5, 5)]),
    box(0, 0, 8, 8).reversed(),
    box(0, 0, width + 1, 8),
    ring([(0, 0), (9, 0), (9, 9), (2, 1), (1, 5), (6, 1)]),  // crosses itself
    ring([(0, 0), (8, 0), (8, 8), (4, 0), (0, 8)]),          // touches itself
    ring([(0, 0), (8, 0), (6, 0), (6, 6)]),                  // doubles back
    ring([(0, 0), (8, 0), (8, 0), (6, 6)]),                  // repeats a corner
  )

  expect Shop.of(outline, []) is none
}

test "a shelf has to stand free on the floor" {
  shelf = each(
    box(0, 1, 2, 2),    // against the wall
    box(11, 1, 14, 2),  // through the wall
    box(14, 1, 16, 2),  // outside
    box(5, 5, 7, 7),    // inside the other shelf
    box(3, 3, 9, 9),    // around it
    box(8, 8, 9, 9),    // touching its corner
  )

  expect Shop.of(box(0, 0, 12, 12), [box(4, 4, 8, 8), shelf]) is none
}

test "the gap between walls is 0 if they cross" {
  wall = Wall { from: at(0, 0), to: at(8, 0) }
  expect wall.gap_to(Wall { from: at(4, -2), to: at(4, 2) }) == 0.0
  expect wall.gap_to(Wall { from: at(4, 9), to: at(4, 2) }) == 2.0
}
