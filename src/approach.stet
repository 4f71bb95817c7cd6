// How far it is to walk to a receiver, around whatever is in the way.
import ./survey { Receiver }
import ./terrain { Area, Place, Terrain }

const neighbors = [(-1, 0), (1, 0), (0, -1), (0, 1), (-1, -1), (1, -1), (-1, 1), (1, 1)]

// Has a distance for each cell of a rectangle around the receiver, row by row.
pub type Approach { area: Area, distances: List<F32> }

// Measures at least the walks that are up to `max_walk` cells long, and end within the range. Rock
// doesn't block a signal, so from there on the distance is that of a straight line.
pub fn Approach.to(receiver: Receiver, max_walk: Int, ground: Terrain) -> Approach {
  area = ground.area_around(receiver.place, receiver.range + F64(max_walk))
  var approach = Approach { area, distances: List.filled(area.size(), F32.infinity()) }
  var improved = Deque<Place>()
  ground.area_around(receiver.place, receiver.range).each_place(place => {
    distance = F64(receiver.place.squared_distance(place)).sqrt()
    if distance < receiver.range
        and ground.is_open(place)
        and approach.improve(place, F32(distance)) {
      improved.push_back(place)
    }
  })

  // The strides are so alike in length that a plain queue seldom visits a cell twice.
  while improved.pop_front() is some(from) {
    so_far = approach.distance(from)
    for (dx, dy) in neighbors {
      to = ground.place_at(from.x + dx, from.y + dy) else continue
      stride: F32 = if dx == 0 or dy == 0 { 1.0 } else { 1.4142135 }
      if ground.is_clear(from, to) and approach.improve(to, so_far + stride) {
        improved.push_back(to)
      }
    }
  }

  approach
}

// Returns whether the place is in the area, and this is its shortest distance yet.
fn Approach.improve(edit self, place: Place, distance: F32) -> Bool {
  at = @area.index_of(place) else return false
  if distance >= @distances[at] { return false }
  @distances[at] = distance
  true
}

// Returns infinity if no walk was found.
pub inline fn Approach.distance(self, place: Place) -> F32 {
  if @area.index_of(place) is some(at) { @distances[at] } else { F32.infinity() }
}
