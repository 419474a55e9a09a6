import ./samples { at }

// The triangle (0, 0), (8, 0), (8, 8).
fn sample() -> Beam {
  Beam.between(
    Line.through(at(0, 0), at(1, 0)),
    Line.through(at(0, 0), at(1, 1)),
    Line.through(at(8, 0), at(8, 1)),
  )
}

test "a wall that touches a beam or lies outside it isn't in the way" {
  (from, to) = each(
    (at(2, 0), at(5, 0)),
    (at(8, -4), at(8, 12)),
    (at(4, 4), at(2, 9)),
    (at(-1, -5), at(-1, 5)),
    (at(7, -3), at(12, 3)),
  )

  expect sample().is_clear_of(Wall { from, to })
    and sample().is_clear_of(Wall { from: to, to: from })
}

test "a wall that crosses a beam, pokes into it or stands inside it is in the way" {
  (from, to) = each((at(4, -1), at(4, 9)), (at(4, -1), at(4, 1)), (at(5, 1), at(6, 2)))
  expect not sample().is_clear_of(Wall { from, to })
  expect not sample().is_clear_of(Wall { from: to, to: from })
}
