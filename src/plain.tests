// Slow, obvious versions of the program's rules, which the tests compare it with. They're written
// from README.md, and use only the program's data.
import random { Rng }
import ./survey { Receiver, Survey }
import ./terrain { Place, Side, Terrain }

// Whether the line between two cells' centers touches the square of a third, even at a corner.
pub fn touches(from: Place, to: Place, cell: Place) -> Bool {
  if not (min(from.x, to.x) <= cell.x <= max(from.x, to.x)) { return false }
  if not (min(from.y, to.y) <= cell.y <= max(from.y, to.y)) { return false }

  // It does unless all four corners are on the same side of the line.
  sides = [(-1, -1), (-1, 1), (1, -1), (1, 1)].map(((right, down)) => {
    corner_x = 2 * (Int(cell.x) - Int(from.x)) + right
    corner_y = 2 * (Int(cell.y) - Int(from.y)) + down
    (Int(to.x) - Int(from.x)) * corner_y - (Int(to.y) - Int(from.y)) * corner_x
  })

  not (sides.all(side => side > 0) or sides.all(side => side < 0))
}

// Lists a map's cells row by row.
pub fn cells(width: Size, height: Size) -> List<Place> {
  List.filled_by(width * height, at => Place { x: u16(at % width), y: u16(at / width) })
}

pub fn with_rocks(width: Side, height: Side, rocks: [Place]) -> Terrain {
  marks = cells(width, height).map(cell => if rocks.has(cell) { u8('#') } else { u8('.') })
  Terrain(marks.chunks(width).list())
}

// Returns a map that's anything from open to solid rock, but for a place and perhaps its row or its
// column, which make a canyon.
pub fn rugged(width: Side, height: Side, open: Place, edit rng: Rng) -> Terrain {
  density = [0.02, 0.1, 0.3, 0.6, 1.0][rng.below(5)]
  (has_row, has_column) = (rng.chance(0.3), rng.chance(0.3))
  rocks = cells(width, height).filter(cell => {
    is_canyon = (has_row and cell.y == open.y) or (has_column and cell.x == open.x)
    cell != open and not is_canyon and rng.chance(density)
  })

  with_rocks(width, height, rocks)
}

fn distance(a: Place, b: Place) -> F64 { (F64(a.x) - F64(b.x)).hypot(F64(a.y) - F64(b.y)) }

// Returns the chance that a receiver that's listening really hears an animal at this place.
pub fn really_heard(survey: Survey, receiver: Receiver, step: Int, place: Place) -> F64 {
  if survey.is_mute(step) { return 0.0 }
  max(0.9 * (1.0 - (distance(receiver.place, place) / receiver.range).powi(2)), 0.0)
}

// Returns the chance of what the receivers reported at this step, if the animal is at this place.
pub fn likelihood(survey: Survey, step: Int, place: Place) -> F64 {
  var chance = 1.0
  for index, receiver in survey.receivers {
    if survey.is_down(index, step) { continue }
    heard = really_heard(survey, receiver, step, place)
    reported = heard + (1.0 - heard) * receiver.noise
    chance *= if survey.hearers_at(step).has(index) { reported } else { 1.0 - reported }
  }

  chance
}

// Returns the chance that noise alone makes the receivers that have any report what they did.
pub fn noise_alone(survey: Survey, step: Int) -> F64 {
  var chance = 1.0
  for index, receiver in survey.receivers {
    if survey.is_down(index, step) or receiver.noise == 0.0 { continue }
    chance *= if survey.hearers_at(step).has(index) { receiver.noise } else { 1.0 - receiver.noise }
  }

  chance
}

// Lists the cells within the speed that a clear line leads to, row by row.
pub fn clear_moves(ground: Terrain, speed: Int, from: Place) -> List<Place> {
  places = cells(ground.width, ground.height)
  rocks = places.filter(cell => not ground.is_open(cell))
  places.filter(to => {
    distance(from, to) <= F64(speed) + 1e-9 and not rocks.any(rock => touches(from, to, rock))
  })
}

pub fn can_move(survey: Survey, from: Place, to: Place) -> Bool {
  clear_moves(survey.terrain, survey.speed, from).has(to)
}

// Returns, for each cell, the chance that an animal at `from` is there one step later. Each that it
// can move to is as likely as the next.
pub fn move_chances(survey: Survey, from: Place) -> List<F64> {
  clear = clear_moves(survey.terrain, survey.speed, from)
  cells(survey.terrain.width, survey.terrain.height)
    .map(to => if clear.has(to) { 1.0 / F64(clear.size) } else { 0.0 })
}

// A wall with a gap at each end lies between the two detections.
pub const canyon = """
  steps 8
  speed 2
  start 0 2
  receiver west 1 1 2.5
  receiver east 6 2 2.5
  receiver north 3 0 1.5
  heard 1 west
  heard 7 east
  map
  .......
  ...#...
  ...#...
  ...#...
  .......
  """

// `chances` has each cell's chance at each step. `so_far` has the chance of being there and of the
// observations up to that step alone. `evidence_over_noise` is the chance of all the observations,
// over that from `noise_alone`, which is a factor that the program's weights leave out.
pub data Exact { chances: List<List<F64>>, so_far: List<List<F64>>, evidence_over_noise: F64 }

// Works out the exact answer, by adding up every route with the forward-backward algorithm.
pub fn exact(survey: Survey) -> Exact {
  ground = survey.terrain
  places = cells(ground.width, ground.height)
  moves = places.map(from => clear_moves(ground, survey.speed, from).map(to => ground.index_of(to)))
  indexes = List.filled_by(places.size, at => at)
  fits = List.filled_by(survey.steps + 1, step => places.map(at => likelihood(survey, step, at)))

  var past: List<List<F64>> = [places.map(place => if place == survey.start { 1.0 } else { 0.0 })]
  for step in 1..=survey.steps {
    var next = places.map(_ => 0.0)
    for from, clear in moves {
      for to in clear {
        next[to] += past[step - 1][from] / F64(clear.size) * fits[step][to]
      }
    }

    past.push(next)
  }

  var future = List.filled(survey.steps + 1, places.map(_ => 1.0))
  for step in reverse 1..=survey.steps {
    future[step - 1] = moves.map(clear => {
      clear.sum(to => fits[step][to] * future[step][to] / F64(clear.size))
    })
  }

  evidence = past[survey.steps].sum()
  chances = List.filled_by(past.size, step => {
    indexes.map(at => past[step][at] * future[step][at] / evidence)
  })

  var evidence_over_noise = evidence
  for step in 1..=survey.steps { evidence_over_noise /= noise_alone(survey, step) }
  Exact { chances, so_far: past, evidence_over_noise }
}
