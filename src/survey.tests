import ./samples

fn area_of(cells: [Convex]) -> F64 { cells.sum(cell => cell.area()) }

test "the floor is the room less its shelves, and the rest of the grid is off it" {
  (plan, area) =
    each((samples.island(), 128.0), (samples.elbow(), 108.0), (samples.awkward(), 112.0))
  survey = Survey.of(plan.walls)
  expect (area_of(survey.floor) - area).abs() < 1e-9
  expect (area_of(survey.off_floor) - (30.0 * 26.0 - area)).abs() < 1e-9
}
