// Slow, obvious versions of the program's rules, which the tests compare it with. They're written
// from README.md, and use only the program's data.
import ./terrain { Place }

// Whether the line between two cells' centers touches the square of a third, even at a corner.
pub fn touches(from: Place, to: Place, cell: Place) -> Bool {
  if not (min(from.x, to.x) <= cell.x <= max(from.x, to.x)) { return false }
  if not (min(from.y, to.y) <= cell.y <= max(from.y, to.y)) { return false }

  // It does unless all four corners are on the same side of the line.
  sides = [(-1, -1), (-1, 1), (1, -1), (1, 1)].map(((right, down)) => {
    corner_x = 2 * (Int(cell.x) - Int(from.x)) + right
    corner_y = 2 * (Int(cell.y) - Int(from.y)) + down
    (Int(to.x) - Int(from.x)) * corner_y - (Int(to.y) - Int(from.y)) * corner_x
  })

  not (sides.all(side => side > 0) or sides.all(side => side < 0))
}

// Lists a map's cells row by row.
pub fn cells(width: Size, height: Size) -> List<Place> {
  List.filled_by(width * height, at => Place { x: u16(at % width), y: u16(at / width) })
}
