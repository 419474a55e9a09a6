// Tells the floor from the shelves and the street, a row of the grid at a time. No wall ends inside
// a row, which makes this slower than `Shop.floor` but lets it be proved.
import ./convex { Convex, any_holds }
import ./geometry { ExactPoint, Point }
import ./ruler
import ./shop { Wall }

pub data Survey { floor: List<Convex>, off_floor: List<Convex> }

spec fn is_in_row(point: ExactPoint, row: Int) -> Bool {
  row * point.scale <= point.y < (row + 1) * point.scale
}

fn spans(wall: Wall, row: Int) -> Bool {
  claim every point: ExactPoint {
    if is_in_row(point, row) { result == ruler.is_level_with(wall, point) }
  }

  (wall.from.y > row) != (wall.to.y > row)
}

// Returns none if the wall runs through the cell.
fn is_right_of(wall: Wall, cell: Convex, row: Int) -> Bool? {
  claim every point: ExactPoint {
    is_on_wall = ruler.is_level_with(wall, point) and ruler.turn(wall.from, wall.to, point) == 0
    if result is some(is_right) and is_in_row(point, row) and cell.holds(point) and not is_on_wall {
      is_right == ruler.is_right_of(wall, point)
    }
  }

  if not spans(wall, row) { return false }
  rises = wall.to.y > wall.from.y
  if cell.lies_left_of(wall.line()) { return rises }
  if cell.lies_left_of(wall.line().reversed()) { return not rises }
  none
}

// Returns none if a wall runs through the cell.
fn walls_right_of(walls: [Wall], cell: Convex, row: Int) -> Int? {
  claim every point: ExactPoint {
    if result is some(found) and is_in_row(point, row) and cell.holds(point) {
      if ruler.walls_on_way_out(walls, point) is some(count) { found == count }
    }
  }

  var found = 0
  for wall in walls {
    if try is_right_of(wall, cell, row) { found += 1 }
  }

  found
}

// The point is in a cell of the right kind.
spec fn Survey.places(self, walls: [Wall], point: ExactPoint) -> Bool {
  (not ruler.is_floor(walls, point) or any_holds(@floor, point))
    and (not ruler.is_off_floor(walls, point) or any_holds(@off_floor, point))
}

fn Survey.add(edit self, walls: [Wall], cell: Convex, row: Int) {
  claim every point: ExactPoint {
    is_new = ruler.is_on_grid(point) and is_in_row(point, row) and cell.holds(point)
    if is_new or (old self).places(walls, point) { @places(walls, point) }
  }

  count = walls_right_of(walls, cell, row) else panic("each row is cut along its walls")
  if count % 2 == 1 { @floor.push(cell) } else { @off_floor.push(cell) }
}

pub fn Survey.of(walls: [Wall]) -> Survey {
  claim every point: ExactPoint {
    if ruler.is_floor(walls, point) { any_holds(result.floor, point) }
  }

  claim every point: ExactPoint {
    if ruler.is_on_grid(point) and ruler.is_off_floor(walls, point) {
      any_holds(result.off_floor, point)
    }
  }

  var survey = Survey { floor: [], off_floor: [] }
  for row in 0..shop.height {
    strip = Convex.rectangle(Point { x: 0, y: row }, Point { x: shop.width, y: row + 1 })
    cells = strip.cut(walls.filter(wall => spans(wall, row)).map(wall => wall.segment()))
    for index, cell in cells {
      invariant every point: ExactPoint {
        is_done = is_in_row(point, row) and any_holds(cells[..index], point)
        if ruler.is_on_grid(point) and (point.y < row * point.scale or is_done) {
          survey.places(walls, point)
        }
      }

      survey.add(walls, cell, row)
    }
  }

  survey
}
