// How far it is to walk to a receiver, around whatever is in the way.
import ./survey { Receiver }
import ./terrain { Area, Place, Terrain }

// Marks the cells that a walk can't enter, while they're being measured. No walk is shorter.
const barred: F32 = -1.0

// Has a distance for each cell of a rectangle around the receiver, row by row.
pub type Approach { area: Area, distances: List<F32> }

// Measures the walks that stay in an area and end within the receiver's range, which the area has
// to cover. Rock doesn't block a signal, so from there on the distance is that of a straight line.
pub fn Approach.to(receiver: Receiver, inside: Area, ground: Terrain) -> Approach {
  area = inside.with_border(1)  // The border is barred, so a walk needn't test for the edge.
  var distances = List.filled(area.size(), barred), improved = Deque<Int>()
  inside.each_place(place => {
    if not ground.is_open(place) { return }
    at = area.index_of(place) else panic("the border only adds cells")
    distances[at] = F32.infinity()
    if receiver.can_hear(place) {
      distances[at] = F32(receiver.place.distance(place))
      improved.push_back(at)
    }
  })

  // The strides are so alike in length that a plain queue seldom visits a cell twice.
  while improved.pop_front() is some(from) {
    (straight, diagonal) = (distances[from] + 1.0, distances[from] + 1.4142135)
    (above, below) = (from - area.width, from + area.width)
    left = stride(from - 1, straight, edit distances, edit improved)
    right = stride(from + 1, straight, edit distances, edit improved)
    up = stride(above, straight, edit distances, edit improved)
    down = stride(below, straight, edit distances, edit improved)
    if up and left {
      _ = stride(above - 1, diagonal, edit distances, edit improved)
    }

    if up and right {
      _ = stride(above + 1, diagonal, edit distances, edit improved)
    }

    if down and left {
      _ = stride(below - 1, diagonal, edit distances, edit improved)
    }

    if down and right {
      _ = stride(below + 1, diagonal, edit distances, edit improved)
    }
  }

  for edit distance in distances {
    distance = if distance == barred { F32.infinity() } else { distance }
  }

  Approach { area, distances }
}

// Notes the distance to a cell, if it's the shortest yet. Returns whether the cell can be entered.
inline fn stride(to: Int, distance: F32, edit distances: [F32], edit improved: Deque<Int>) -> Bool {
  shortest = distances[to]
  if distance < shortest {
    distances[to] = distance
    improved.push_back(to)
  }

  shortest > barred
}

// Returns infinity if no walk was found.
pub inline fn Approach.distance(self, place: Place) -> F32 {
  if @area.index_of(place) is some(at) { @distances[at] } else { F32.infinity() }
}
