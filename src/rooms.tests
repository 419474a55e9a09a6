import ./samples { at }

fn first_shop(seed: u32) -> Shop {
  var rng = random.new(seed)
  for _ in 0..1000 {
    if propose(edit rng, 4, 3) is some(plan) { return plan }
  }

  panic("no attempt gave a shop")
}

fn is_outside_hall(corner: Point) -> Bool {
  not (margin <= corner.x <= shop.width - margin and margin <= corner.y <= shop.height - margin)
}

fn alcove_count(plan: Shop) -> Int {
  outer_wall = shop.walls_around(plan.outline)
  outer_wall.count(wall => not is_outside_hall(wall.from) and is_outside_hall(wall.to))
}

expect lay(points([(0, 0), (3, 1)]), at(10, 10), at(0, 1)) == points([(10, 10), (9, 13)])

test "a shop has the alcoves and shelves that were asked for" (seed: u32) {
  plan = first_shop(seed)
  expect plan.shelves.size == 3
  expect alcove_count(plan) == 4
}

test "a shelf may reach into an alcove" {
  plan = first_shop(1330043390)
  expect plan.shelves.any(shelf => shelf.any(corner => is_outside_hall(corner)))
  expect alcove_count(plan) == 4
}

test "there's an aisle all around each shelf" (seed: u32) {
  plan = first_shop(seed)
  for shelf in plan.shelves {
    for wall in plan.walls.filter(wall => not shelf.has(wall.from)) {
      expect shop.walls_around(shelf).all(side => side.gap_to(wall) >= 2.0)
    }
  }
}

test "a seed always gives the same shop, and another gives another" {
  expect first_shop(1).walls == first_shop(1).walls
  expect first_shop(1).walls != first_shop(2).walls
}
