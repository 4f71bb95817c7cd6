import ./plain

const boulders = "steps 1\nstart 2 2\nmap\n.......\n...#...\n.......\n.#.....\n......."

test "clear moves within the speed are equally likely, and there are no others" {
  known = survey.parse("speed {each(0, 1, 3, 8, 20)}\n{boulders}")
  gait = if each(true, false) {
    Gait(known.speed, known.terrain)
  } else {
    Gait.drawn(known.speed, Clearance(known.terrain))
  }

  origins = [known.start; 100]
  var rng = random.new(1)
  var arrivals = Map<Place, Int>()
  var places = copy origins
  var blocked = [u32(0); 100], views = Views()
  for _ in 0..400 {
    var trails = [u32(77); 100]
    gait.wander(
      known.terrain,
      origins,
      edit places,
      edit trails,
      edit blocked,
      edit views,
      edit rng,
    )
    for at, to in places {
      arrivals.increment(to)
      var from = copy to, trail = u64(trails[at])
      gait.step_back(edit from, edit trail)
      expect from == known.start and trail == if gait.moves_per_trail() > 1 { 77 } else { 0 }
    }
  }

  chances = plain.move_chances(known, known.start)
  for at, place in plain.cells(7, 5) {
    expected = 40_000.0 * chances[at]
    expect (F64(arrivals.get(place) else 0) - expected).abs() <= 4.0 * expected.sqrt()
  }
}

type SmallSide = Int where 1 <= it <= 30

test "on any ground and at any speed, every particle moves, and each clear move is as likely" (
  width: SmallSide,
  height: SmallSide,
  seed: u16,
) {
  var rng = random.new(seed)
  from = Place { x: u16(rng.below(width)), y: u16(rng.below(height)) }
  ground = plain.rugged(width, height, from, edit rng)
  speed = [0, 1, 2, 5, 8, 8, 9, 14, 1000, 65_535][rng.below(10)]
  gait = Gait(speed, ground)
  clear = plain.clear_moves(ground, speed, from)

  // Each move should come up 400 times, with a standard deviation of at most 20.
  origins = [from; 400]
  var arrivals = Map<Place, Int>(), places = copy origins
  var trails = [u32(0); 400], blocked = [u32(0); 400], views = Views()
  for _ in 0..clear.size {
    gait.wander(ground, origins, edit places, edit trails, edit blocked, edit views, edit rng)
    for to in places { arrivals.increment(to) }
  }

  expect arrivals.size == clear.size
  for to in clear { expect ((arrivals.get(to) else 0) - 400).abs() <= 130 }
}
