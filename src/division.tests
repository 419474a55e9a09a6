import ./model
import ./samples { Small, at }

fn divided(shop: Shop, sockets: [Point]) -> List<Piece> { Division.of(shop, sockets).pieces }

fn squares_lit_by(pieces: [Piece], lit_by: Lamps) -> F64 {
  area = pieces.sum(piece => if piece.lit_by == lit_by { Int(piece.area) } else { 0 })
  (F64(area) / F64(units_per_square) * 1000.0).round() / 1000.0
}

test "two lamps divide an elbow into what each lights alone, and what both light" {
  pieces = divided(samples.elbow(), [at(9, 3), at(3, 9)])
  expect [0, 1, 2, 3].map(lit_by => squares_lit_by(pieces, lit_by)) == [0.0, 18.0, 18.0, 72.0]
}

test "light that runs along a shelf leaves no dark piece, and a near miss does" {
  // Lamps that are level with the top of the shelf light the floor right down to that side.
  shop = samples.shop_of(samples.box(0, 0, 12, 12), [samples.ring([(6, 4), (8, 8), (4, 8)])])
  expect divided(shop, [at(2, 8), at(10, 8), at(6, 1)]).all(piece => piece.lit_by != 0)
  expect divided(shop, [at(2, 7), at(10, 7), at(6, 1)]).any(piece => piece.lit_by == 0)
}

test "the pieces tile the floor, and each is lit by the sockets that a ruler says" (
  places: [(Small, Small); 12],
) {
  shop = samples.awkward()
  sockets = samples.sockets_in(shop, places)
  pieces = divided(shop, sockets)
  expect (pieces.sum(piece => piece.shape.area()) - 112.0).abs() < 1e-9
  for probe in model.probes(12, 12, 2) {
    holders = pieces.filter(piece => piece.shape.contains(probe.exact()))
    expect holders.size <= 1
    for socket, lamp in sockets {
      is_lit = holders.any(piece => lamps.has(piece.lit_by, socket))
      expect is_lit == model.sees(shop, lamp, probe)
    }
  }
}

// Areas choose the most tempting answer, and the audit doesn't look at them.
test "in a full shop, the pieces' areas add up to the floor's, and to each lamp's polygon's" {
  shop = samples.furnished()
  division = Division.of(shop, samples.furnished_sockets())
  floor = area_inside(shop.outline) - shop.shelves.sum(shelf => area_inside(shelf))
  expect (squares_in(division.pieces) - floor).abs() < 1e-4
  for socket, reach in division.reaches {
    lit = division.pieces.filter(piece => lamps.has(piece.lit_by, socket))
    expect (squares_in(lit) - geometry.signed_area(reach.outline())).abs() < 1e-4
  }
}

fn squares_in(pieces: [Piece]) -> F64 { F64(pieces.sum(piece => Int(piece.area))) / 1e6 }

fn area_inside(corners: [Point]) -> F64 {
  geometry.signed_area(corners.map(corner => corner.position()))
}
