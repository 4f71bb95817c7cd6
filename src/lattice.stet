// A coarser map, on which it's quick to add up every route.
//
// An area is cut into square blocks. A *patch* is some open ground that's joined up within one
// block, so a ridge that crosses a block parts it in two, however thin the ridge is. If the blocks'
// side is 1, the patches are just the open cells.
//
// A block's largest patch is in layer 0, its next in layer 1, and so on. Patches are numbered by
// layer, row and column, so that vector code can work on a *strip* of them that are side by side.
import ./terrain { Area, Place, Terrain }
import ./vectors { lanes }

// The last layer has all of a block's smaller patches, as if they were joined.
const max_layers = 4

// Marks the cells that have been visited, until their patch has a number.
const unnumbered = u32.max_value()

// Strip n has the patches from number `lanes` × n on. The first and the last strip are always
// empty, so that `lanes` numbers can be read from anywhere near a real one.
pub type Strip = u32

// Each number has an item in `lows`, `highs`, `hubs` and `sizes`, and its size is 0 if there's no
// such patch. A patch's cells are all from `low` to `high`, and its hub is the most central of
// them.
//
// `numbers` has the patch of each cell of the map, or 0 if it's rock or outside the area. `strips`
// has those that aren't empty, by row and column, and `starts` says where each column's begin.
pub type Lattice {
  pub readonly area: Area,
  pub readonly side: Int,
  pub readonly columns: Size,  // This is rounded up to whole strips.
  pub readonly rows: Size,
  pub readonly numbers: List<u32>,
  pub readonly layers: Size = 0,
  pub readonly lows: List<Place> = [],
  pub readonly highs: List<Place> = [],
  pub readonly hubs: List<Place> = [],
  pub readonly sizes: List<u32> = [],
  pub readonly strips: List<Strip> = [],
  starts: List<u32> = [0],
}

pub fn Lattice.new(ground: Terrain, area: Area, side: Int) -> Lattice {
  var lattice = Lattice {
    area,
    side,
    columns: area.width.ceil_div(side).round_up(lanes),
    rows: area.height.ceil_div(side),
    numbers: List.filled(ground.width * ground.height, u32(0)),
  }

  lattice.add_layer()
  var cells = List<Place>()
  for row in 0..lattice.rows {
    for first in 0..lattice.columns by lanes {
      var layers = 0
      for column in first..min(first + lanes, area.width.ceil_div(side)) {
        layers = max(layers, lattice.add_block(column, row, ground, edit cells))
      }

      for layer in 0..layers {
        lattice.strips.push(u32(lattice.number(first, row, layer) / lanes))
      }

      lattice.starts.push(u32(lattice.strips.size))
    }
  }

  lattice
}

pub fn Lattice.number(self, column: Int, row: Int, layer: Int) -> Int {
  lanes + (layer * @rows + row) * @columns + column
}

// Returns how many numbers there are, with the empty strips at each end.
pub fn Lattice.size(self) -> Size { @sizes.size }

fn Lattice.add_layer(edit self) {
  @layers += 1
  size = @number(0, 0, @layers) + lanes
  @lows.grow_to(size, Place { x: 0, y: 0 })
  @highs.grow_to(size, Place { x: 0, y: 0 })
  @hubs.grow_to(size, Place { x: 0, y: 0 })
  @sizes.grow_to(size, 0)
}

// Returns the column and the row of a strip's first block.
pub fn Lattice.position(self, strip: Strip) -> (Int, Int) {
  block = (Int(strip) - 1) * lanes
  (block % @columns, block / @columns % @rows)
}

// Returns the smallest area that has all of a patch.
pub inline fn Lattice.bounds(self, number: Int) -> Area {
  (low, high) = (@lows[number], @highs[number])
  Area { left: low.x, top: low.y, width: Int(high.x) - low.x + 1, height: Int(high.y) - low.y + 1 }
}

// Returns the cells of a block. Some may be outside the area.
pub fn Lattice.block(self, column: Int, row: Int) -> Area {
  Area {
    left: @area.left + column * @side,
    top: @area.top + row * @side,
    width: @side,
    height: @side,
  }
}

// Numbers a block's patches, and returns how many layers they take. `cells` is scratch space.
fn Lattice.add_block(
  edit self,
  column: Int,
  row: Int,
  ground: Terrain,
  edit cells: List<Place>,
) -> Int {
  block = @block(column, row).overlap(@area) else panic("the block is in the area")
  var patches = List<(Int, Int)>()
  cells.clear()
  block.each_place(place => {
    first = cells.size
    @visit(place, ground, edit cells)
    var next = first
    while cells.get(next) is some(from) {
      (x, y) = (copy from.x, copy from.y)
      if x > block.left { @visit(Place { x: x - 1, y }, ground, edit cells) }
      if y > block.top { @visit(Place { x, y: y - 1 }, ground, edit cells) }
      if x + 1 < block.left + block.width { @visit(Place { x: x + 1, y }, ground, edit cells) }
      if y + 1 < block.top + block.height { @visit(Place { x, y: y + 1 }, ground, edit cells) }
      next += 1
    }

    if next > first { patches.push((first, next)) }
  })

  patches.sort_by(((first, end)) => first - end)
  for rank, (first, end) in patches {
    layer = min(rank, max_layers - 1)
    if layer == @layers { @add_layer() }
    @add_cells(@number(column, row, layer), cells[first..end], ground)
  }

  min(patches.size, max_layers)
}

inline fn Lattice.visit(edit self, place: Place, ground: Terrain, edit cells: List<Place>) {
  edit number = @numbers[ground.index_of(place)]
  if number == 0 and ground.is_open(place) {
    number = unnumbered
    cells.push(place)
  }
}

// If the patch has some cells already, it keeps its hub.
fn Lattice.add_cells(edit self, number: Int, cells: [Place], ground: Terrain) {
  if @sizes[number] == 0 {
    bounds = Area.covering(cells)
    center = Place {
      x: u16(bounds.left + bounds.width / 2),
      y: u16(bounds.top + bounds.height / 2),
    }

    hub = cells.min_by(cell => cell.squared_distance(center)) else panic("a patch has a cell")
    (@hubs[number], @lows[number], @highs[number]) = (hub, hub, hub)
  }

  var low = @lows[number], high = @highs[number]
  for cell in cells {
    @numbers[ground.index_of(cell)] = u32(number)
    low = Place { x: min(low.x, cell.x), y: min(low.y, cell.y) }
    high = Place { x: max(high.x, cell.x), y: max(high.y, cell.y) }
  }

  (@lows[number], @highs[number]) = (low, high)
  @sizes[number] += u32(cells.size)
}

// Lists the strips that have a block in an area, and aren't empty.
pub fn Lattice.strips_in(self, area: Area) -> List<Strip> {
  var found = List<Strip>()
  inside = area.overlap(@area) else return found
  (left, top) = (inside.left - @area.left, inside.top - @area.top)
  (first, last) = (left / @side / lanes, (left + inside.width - 1) / @side / lanes)
  for row in top / @side..=(top + inside.height - 1) / @side {
    at = row * (@columns / lanes)
    found.extend(@strips[@starts[at + first]..@starts[at + last + 1]])
  }

  found
}

// Returns the smallest area that has the blocks of all these strips.
pub fn Lattice.area_of(self, strips: [Strip]) -> Area {
  require not strips.is_empty()

  var left = @columns, right = 0, top = @rows, bottom = 0
  for strip in strips {
    (column, row) = @position(strip)
    (left, right) = (min(left, column), max(right, column + lanes - 1))
    (top, bottom) = (min(top, row), max(bottom, row))
  }

  @block(left, top).joined(@block(right, bottom))
}

pub fn Lattice.into_numbers(take self) -> List<u32> { take @numbers }
