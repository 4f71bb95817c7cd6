// Favors the guesses that are well placed for the next detection.
//
// After a long silence almost no blind guess happens to be at the right receiver, and they could
// all die there. So a particle's weight is multiplied by its *promise*, a rough chance that it will
// get there in time. Each move divides the last promise out again, and after the last detection
// every promise is 1. So a poor promise wastes effort, but doesn't make the answer unfair.
//
// If detections may be false, blend.stet weighs several of these lures against each other.
//
// A promise goes by the straight line to the receiver, which needs no table, unless rock makes the
// walk much longer than that.
import parallel
import cpu/simd512
import ./approach { Approach }
import ./survey { Receiver, Survey }
import ./terrain { Area, Place }

// A promise is never less than 2 to this power, so that it's safe to divide by. Nothing leads on a
// route that's down to it, so it's far below the promise of a trek across the largest map.
const least_exponent: F32 = -1e6

// A walk goes in only eight directions, so even in the open it can be this much longer than a line.
const zigzag = 1.083

// Has the approach to each receiver that some trip has to make a detour to.
pub type Lures { approaches: Map<Int, Approach>, detours: Set<Trip> }

// The way from one detection's receiver, or else the start, to the next one's, `wait` steps later.
pub data Trip { from: Int?, to: Int, wait: Int }

// A bell curve over the distance to a place, which is flat out to the distance `core`. With no
// receiver ahead, it's flat everywhere.
data Bell { center: Place, core: F32 = 0.0, sharpness: F32 = 0.0 }

// The distance is that of a walk if there's an approach, or else that of a straight line.
//
// To compare it with other lures, `log_height` says what chance the top of the bell stands for, and
// `reach` is the distance beyond which there's no chance at all.
pub type Lure {
  bell: Bell,
  approach: read Approach? = none,
  log_height: F32 = 0.0,
  reach: F32 = F32.infinity(),
}

// These are for a survey whose detections are all true.
pub fn Lures.new(survey: Survey) -> Lures {
  var trips = Map<Trip, Bool>(), step = 0
  while trip_at(survey, step) is some(trip) {
    trips[trip] = true
    step += trip.wait
  }

  Lures.of(trips, survey)
}

// `trips` says whether each is likely.
pub fn Lures.of(trips: Map<Trip, Bool>, survey: Survey) -> Lures {
  by_target = trips.keys().group_by(trip => trip.to).values()
  var lures = Lures { approaches: Map(), detours: Set() }
  for found in take parallel.map(by_target, group => find_likely_detours(group, trips, survey)) {
    (detours, approach) = take found else continue
    lures.approaches[detours[0].to] = approach
    lures.detours.extend(detours)
  }

  lures
}

// Returns the trip that the animal is on as it leaves this step.
fn trip_at(survey: Survey, step: Int) -> Trip? {
  next = try survey.next_heard_after(step)
  last = survey.last_heard_by(step)
  Trip {
    from: last.map(heard => survey.keenest_at(heard)),
    to: survey.keenest_at(next),
    wait: next - (last else 0),
  }
}

// Returns how much of a receiver's range blurs its bell curve. The rest is the curve's flat core,
// or a wide range would leave it too gentle to bring a slow animal to the edge in time.
fn rim(receiver: Receiver, survey: Survey) -> F64 { min(receiver.range, 1.5 * F64(survey.speed)) }

// Returns the standard deviation, along each axis, of how far from the core an animal is `wait`
// steps before a receiver hears it. A point in a disc has a variance of a quarter of its squared
// radius, and the variances add up. The constants allow for the grid. A move's variance is exact at
// speed 1, and mustn't be generous, or the routes of a long trip fall further and further behind.
fn spread(receiver: Receiver, wait: F64, survey: Survey) -> F64 {
  (wait * (F64(survey.speed).powi(2) + 0.6) + (rim(receiver, survey) + 0.5).powi(2)).sqrt() / 2.0
}

fn Trip.spread(self, survey: Survey) -> F64 { spread(survey.receivers[@to], F64(@wait), survey) }

// Returns the center and the range that the trip starts within.
fn Trip.source(self, survey: Survey) -> (Place, F64) {
  from = @from else return (survey.start, 0.0)
  (survey.receivers[from].place, survey.receivers[from].range)
}

// Returns the share of its speed that the animal needs to cross between the ranges in time.
fn Trip.hurry(self, survey: Survey) -> F64 {
  to = survey.receivers[@to]
  (place, range) = @source(survey)
  gap = place.distance(to.place) - range - to.range
  if gap > 0.0 { min(gap / F64(@wait * survey.speed), 1.0) } else { 0.0 }
}

// Returns the base 2 logarithm of a rough chance that the trip ends with the tag really being
// heard, or none if it's too far even over open ground.
pub fn Trip.log_chance(self, survey: Survey) -> F64? {
  to = survey.receivers[@to]
  (place, range) = @source(survey)
  distance = place.distance(to.place)
  if distance >= range + to.range + F64(@wait * survey.speed) { return none }

  source_rim = min(range, 1.5 * F64(survey.speed))
  cores = (range - source_rim) + (to.range - rim(to, survey))
  wait = F64(@wait) / (1.0 + @hurry(survey).powi(2))
  variance = spread(to, wait, survey).powi(2) + (source_rim / 2.0).powi(2)
  log_height(to, cores, variance.sqrt(), survey)
    - max(distance - cores, 0.0).powi(2) * 0.5 / F64(2).ln() / variance
}

// Returns the base 2 logarithm of the chance at the top of a bell curve. Along each axis, that's
// the width in which the receiver hears, over the width of the curve. The map may be narrower than
// both.
fn log_height(receiver: Receiver, core: F64, deviation: F64, survey: Survey) -> F64 {
  (heard, curve) = (max(1.2 * receiver.range, 1.0), 1.8 * core + 2.5 * deviation)
  across = min(heard / min(curve, F64(survey.terrain.width)), 1.0)
  down = min(heard / min(curve, F64(survey.terrain.height)), 1.0)
  (across * down).log2()
}

// Returns the cells that the trip could start from, and those within a margin of them.
fn Trip.origin(self, margin: F64, survey: Survey) -> Area {
  from = @from else return survey.terrain.area_around(survey.start, margin)
  survey.area_near(from, margin)
}

// Returns the area that most of the trip's routes stay in.
fn Trip.corridor(self, survey: Survey) -> Area {
  margin = min(@spread(survey), F64((@wait - 1) * survey.speed))
  @origin(margin, survey).joined(survey.area_near(@to, margin))
}

// The unlikely trips to a receiver are only searched if a likely one has to go around rock. Then it
// only seemed likely by the straight line, and one of them may be the true one.
fn find_likely_detours(
  trips: [Trip],
  is_likely: Map<Trip, Bool>,
  survey: Survey,
) -> (List<Trip>, Approach)? {
  likely = trips.filter(trip => is_likely.get(trip) == true)
  if likely.is_empty() { return none }
  found = try find_detours(likely, survey)
  if likely.size == trips.size { found } else { find_detours(trips, survey) }
}

// Of some trips to one receiver, returns any that have to go around rock, and an approach for them.
fn find_detours(trips: [Trip], survey: Survey) -> (List<Trip>, Approach)? {
  target = trips[0].to
  var corridors = trips[0].corridor(survey)
  for trip in trips { corridors = corridors.joined(trip.corridor(survey)) }
  nearby = Approach.to(survey.receivers[target], corridors, survey.terrain)

  detours = trips.filter(trip => not trip.is_direct(nearby, survey))
  reach = try detours.map(trip => trip.reach(nearby, survey)).max_by(cells => cells)
  (detours, Approach.to(survey.receivers[target], survey.area_near(target, reach), survey.terrain))
}

// Whether the walk is close to a straight line from nearly all of the origin and of the corridor.
fn Trip.is_direct(self, approach: Approach, survey: Survey) -> Bool {
  center = survey.receivers[@to].place
  slack = @spread(survey) / 2.0
  [@origin(0.0, survey), @corridor(survey)].all(area => {
    var open = 0, roundabout = 0
    area.each_place(place => {
      if not survey.terrain.is_open(place) { return }
      open += 1
      roundabout += Int(F64(approach.distance(place)) > zigzag * center.distance(place) + slack)
    })

    roundabout * 10 <= open
  })
}

// Returns how far beyond the receiver's range the trip needs walks to be measured. If the whole
// origin has one, then four spreads further out a place has next to no promise.
fn Trip.reach(self, approach: Approach, survey: Survey) -> F64 {
  var longest_walk: F32 = 0.0
  @origin(0.0, survey).each_place(place => {
    if survey.terrain.is_open(place) { longest_walk = max(longest_walk, approach.distance(place)) }
  })

  min(F64(longest_walk) + 4.0 * @spread(survey), F64(@wait * survey.speed))
}

pub fn Lures.at(self, survey: Survey, step: Int) -> Lure {
  flat = Lure { bell: Bell { center: survey.start } }
  if step == 0 { return flat }  // Every guess is launched with the same weight.
  next = survey.next_heard_after(step) else return flat
  @toward(trip_at(survey, step) else panic("a detection is ahead"), next - step, survey)
}

pub fn Lures.toward(self, trip: Trip, steps_left: Int, survey: Survey) -> Lure {
  from self

  receiver = survey.receivers[trip.to]

  // A bell curve overrates the chance of making up lost ground in a hurry, so that narrows it.
  wait = F64(steps_left) / (1.0 + trip.hurry(survey).powi(2))
  deviation = spread(receiver, wait, survey)
  sharpness = F32(0.5 / F64(2).ln() / deviation.powi(2))
  core = receiver.range - rim(receiver, survey)
  is_detour = @detours.has(trip)
  longest = F64(steps_left * survey.speed) * if is_detour { zigzag } else { 1.0 }
  Lure {
    bell: Bell { center: receiver.place, core: F32(core), sharpness },
    approach: if is_detour { @approaches.get(trip.to) } else { none },
    log_height: F32(log_height(receiver, core, deviation, survey)),
    reach: F32(min(receiver.range + longest, F32.max_value())),
  }
}

// Sets each score to the base 2 logarithm of its place's promise, over the promise that its origin
// had in the last lure.
pub fn Lure.score(self, last: Lure, origins: [Place], places: [Place], edit scores: [F32]) {
  require origins.size == places.size, scores.size == places.size

  if @approach is none and last.approach is none {
    return score_by_lines(@bell, last.bell, origins, places, edit scores)
  }

  for at, place in places {
    scores[at] = @log_promise(place) - last.log_promise(origins[at])
  }
}

simd fn score_by_lines(
  bell: Bell,
  last: Bell,
  origins: [Place],
  places: [Place],
  edit scores: [F32],
) {
  require origins.size == places.size, scores.size == places.size

  simd512.enable()
  for at, place in places {
    scores[at] = bell.log_by_line(place) - last.log_by_line(origins[at])
  }
}

// Raises each promise to `gain` plus the logarithm of its place's chance, if that's higher.
pub simd fn Lure.raise(self, gain: F32, places: [Place], edit promises: [F32]) {
  require promises.size == places.size

  simd512.enable()
  top = gain + @log_height
  if @approach is some(walks) {
    for at, place in places {
      promises[at] = @raised(promises[at], top, walks.distance(place))
    }
  } else {
    for at, place in places {
      promises[at] = @raised(promises[at], top, @bell.center.rough_squared_distance(place).sqrt())
    }
  }
}

inline fn Lure.raised(self, promise: F32, top: F32, distance: F32) -> F32 {
  own = top + @bell.log_at(distance)
  if (distance <= @reach) & (own > promise) { own } else { promise }
}

inline fn Lure.log_promise(self, place: Place) -> F32 {
  approach = @approach else return @bell.log_by_line(place)
  @bell.log_at(approach.distance(place))
}

inline fn Bell.log_by_line(self, place: Place) -> F32 {
  @log_at(@center.rough_squared_distance(place).sqrt())
}

inline fn Bell.log_at(self, distance: F32) -> F32 {
  beyond = if distance > @core { distance - @core } else { 0.0 }
  exponent = -@sharpness * beyond * beyond
  if exponent > least_exponent { exponent } else { least_exponent }
}
