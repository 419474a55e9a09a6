import ./model
import ./samples { at }

fn lit_area(shop: Shop, lamp: Point) -> F64 { geometry.signed_area(Reach.of(shop, lamp).outline()) }

test "a lamp lights all of a room with nothing in the way" {
  expect lit_area(samples.elbow(), at(3, 3)) == 108.0
  expect Reach.of(samples.elbow(), at(3, 3)).shadow_edges().is_empty()
}

test "a corner casts a shadow along the line from the lamp" {
  [edge] = Reach.of(samples.elbow(), at(9, 3)).shadow_edges() else panic("expected one edge")
  expect edge.from.position() == at(6, 6).position() and edge.to.position() == at(0, 12).position()
  expect lit_area(samples.elbow(), at(9, 3)) == 90.0
}

test "a shelf hides what's behind it" {
  // The light stops at y = 4 in front of the shelf, and rises from there to y = 8 at the side
  // walls.
  expect lit_area(samples.island(), at(6, 2)) == 12.0 * 4.0 + 8.0 + 8.0
}

test "from every grid point, the polygon agrees with a ruler" {
  shop = each(samples.island(), samples.elbow(), samples.awkward())
  probes = model.probes(13, 13, 3)
  for x in 0..=12 {
    for y in 0..=12 {
      if not shop.is_open_floor(at(x, y)) { continue }
      reach = Reach.of(shop, at(x, y))
      for probe in probes {
        expect reach.contains(probe.exact()) == model.sees(shop, at(x, y), probe)
      }
    }
  }
}
