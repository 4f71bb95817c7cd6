// What can be seen from a cell. In a tight spot, a long move is guessed from among those few cells,
// since a blind guess could take billions of tries.
import random { Rng }
import ./survey { Speed }
import ./terrain { Place, Terrain }

// A thread forgets its views once they take more memory than this many places.
const max_kept = 1 << 22

// Besides its own places, a view takes about as much memory as this many.
const overhead = 16

// The views from the tight spots that a thread has met, on one map and at one speed.
pub type Views { by_place: Map<Place, List<Place>> = Map(), kept: Size = 0 }

pub fn Views.new() -> Views { Views {} }

pub fn Views.has(self, from: Place) -> Bool { @by_place.has(from) }

// Returns any cell of the view from a place, each as likely as the next. Its line may be blocked.
pub fn Views.guess(edit self, from: Place, speed: Speed, ground: Terrain, edit rng: Rng) -> Place {
  if @kept > max_kept { self = Views() }
  seen = @by_place.get_or_insert_by(from, () => {
    found = view(from, speed, ground)
    @kept += found.size + overhead
    found
  })

  rng.choice(seen) else panic("a view has its own cell")
}

// The lines of sight that no rock has blocked before they're `depth` cells ahead. Their slopes are
// above `low`, and at most `high`.
//
// A slope is cells to the side over cells ahead. Each is one division of numbers below 2^18, so the
// F64s compare just as the fractions do.
data Beam { depth: Int, low: F64, high: F64 }

// Lists each cell within the speed that a clear line leads to, once. It also has some whose line
// just touches a corner. It only looks at those cells and their neighbors.
fn view(from: Place, speed: Speed, ground: Terrain) -> List<Place> {
  var seen: List<Place> = [from]
  for (ahead_x, ahead_y) in [(1, 0), (0, 1), (-1, 0), (0, -1)] {
    var beams: List<Beam> = [Beam { depth: 1, low: -1.0, high: 1.0 }]
    while beams.pop() is some(beam) {
      if beam.depth > speed or beam.low >= beam.high { continue }
      depth = beam.depth
      var low = beam.low
      for side in side_at(depth, beam.low)..=side_at(depth, beam.high) + 1 {
        x = from.x + depth * ahead_x - side * ahead_y
        y = from.y + depth * ahead_y + side * ahead_x
        if ground.place_at(x, y) is some(to) and ground.is_open(to) {
          is_lit = low < F64(side) / F64(depth) <= beam.high
          if is_lit and from.squared_distance(to) <= speed * speed { seen.push(to) }
        } else {
          (shadow_low, shadow_high) = shadow(depth, side)
          beams.push(Beam { depth: depth + 1, low, high: min(shadow_low, beam.high) })
          low = max(low, shadow_high)
        }
      }

      beams.push(Beam { depth: depth + 1, low, high: beam.high })
    }
  }

  seen
}

// Returns how many cells to the side a line is at this depth, rounded down.
fn side_at(depth: Int, slope: F64) -> Int {
  (F64(depth) * slope).floor().to_int() else panic("a slope is from -1 to 1")
}

// Returns the least and the greatest slope of a cell's corners.
fn shadow(depth: Int, side: Int) -> (F64, F64) {
  (near, far) = (F64(2 * depth - 1), F64(2 * depth + 1))
  (left, right) = (F64(2 * side - 1), F64(2 * side + 1))
  (min(left / near, left / far), max(right / near, right / far))
}
