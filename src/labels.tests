import ./samples { at }

// Tenths of a square, from a socket.
type Offset = Int where -20 <= it <= 20

test "in a narrow aisle, the letter goes beside the socket" {
  aisle = [(0, 0), (12, 0), (12, 2), (0, 2)].map(((x, y)) => Point { x, y })
  plan = Shop.of(aisle, []) else panic("the aisle is a valid shop")
  expect letter_position(plan, Point { x: 6, y: 1 }).y == 1.0
}

test "with no ring near it, a letter stands where it does on the sheet" {
  (plan, sockets) = (samples.furnished(), samples.furnished_sockets())
  far_ring = Circle { center: at(12, 1).position(), radius: 1.0 }
  expect for_sockets(plan, sockets, [far_ring])
    == sockets.map(socket => letter_position(plan, socket))
}

test "a letter keeps out of a ring, and stays nearer to its socket than to any other" (
  across: Offset,
  up: Offset,
) {
  (plan, sockets) = (samples.furnished(), samples.furnished_sockets())
  for index, socket in sockets {
    center = Position { x: F64(socket.x) + F64(across) / 10.0, y: F64(socket.y) + F64(up) / 10.0 }
    letter = for_sockets(plan, sockets, [Circle { center, radius: 1.2 }])[index]
    expect letter.distance_to(center) >= 1.85
    expect 0.8 < letter.distance_to(socket.position()) < 2.0
  }
}

test "numbers find room around a crowd of rings, even at the edge of the plan" (
  crowd: [(Offset, Offset); 6],
) {
  (plan, sockets) = (samples.furnished(), samples.furnished_sockets())
  rings = crowd.map(((across, up)) => Circle {
    center: Position { x: 27.7 + F64(across) / 10.0, y: 8.0 + F64(up) / 10.0 },
    radius: 0.8,
  })

  places = for_circles(plan, sockets, rings) + for_sockets(plan, sockets, rings)
  expect places.size == 18
  for place in places {
    expect place.x <= 30.15 and rings.all(ring => place.distance_to(ring.center) >= 1.45)
    expect places.count(other => other.distance_to(place) < 1.3) == 1
  }
}
