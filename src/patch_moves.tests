// A slow model of the moves that traffic.stet counts, and that hops.stet has to follow.
import ./lattice { Lattice }
import ./plain
import ./terrain { Terrain }

// Returns how many clear moves there are between each two patches, by testing every line alone.
pub fn moves_by_patch(lattice: Lattice, reach: Int, ground: Terrain) -> Map<(Int, Int), Int> {
  var counts = Map<(Int, Int), Int>()
  for at, from in plain.cells(ground.width, ground.height) {
    ground.area_around(from, F64(reach)).each_place(to => {
      if from.squared_distance(to) <= reach * reach and ground.is_clear(from, to) {
        counts.increment((lattice.numbers[at], lattice.numbers[ground.index_of(to)]))
      }
    })
  }

  counts
}
