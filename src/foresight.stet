// Works out as fine an outlook as there's time and memory for.
//
// A small survey gets a lattice of single cells, which makes its promises exact. A large one begins
// with a coarse lattice, and goes on to finer ones within the corridor that each leaves.
import ./clearance { Clearance }
import ./corridor { Corridor }
import ./outlook { Outlook }
import ./survey { Survey }
import ./terrain { Area }
import ./vectors { lanes }

// Work is counted in hops from one strip, which take a nanosecond or two each. `allowance` says
// which of these a lattice is worth.
const least_work = 1.5e8
const usual_work = 1e9
const most_work = 5e9

// From this surprise on, a coarse lattice's small errors add up, until the guesses lag behind.
const hurried_surprise = 150

// Besides its hops, a strip takes this much work at each step, and this much to make.
const work_per_step = 8.0
const work_per_strip = 500.0

// Testing a hop's lines takes this much for each cell of their length.
const work_per_cell = 6.0

// These bound the memory. They count a layer's strips and hops, and the strips of all the windows
// and of all the frames. The last has more for each step, so that any survey has room for an
// outlook.
const max_strips = 125_000.0
const max_hops = 3e6
const max_swept = 1.5e8
const max_framed = 2_200_000
const framed_per_step = 4

// A patch is left for a finer lattice to judge if its chance seems to be 2 to this power of an even
// share. Blocks that are wider than a move are far less sure of that.
const log_kept: F32 = -26.0
const log_kept_if_wide: F32 = -100.0

pub fn look_ahead(survey: Survey) -> Outlook {
  if survey.receivers.is_empty() { return Outlook.blind() }

  open = Clearance(survey.terrain)
  room = max_framed + framed_per_step * survey.steps
  var corridor = Corridor(survey), best: Outlook? = none
  var side = finest_side(survey, corridor, open, is_hurried: false)
  var least_side = 1  // Any finer lattice has had no room for its frames.
  loop {
    kept = if side > max(survey.speed, 1) { log_kept_if_wide } else { log_kept }
    found = take outlook.look(survey, corridor, side, open, kept, room) else {
      if take best.take() is some(coarser) { return coarser }
      side *= 2
      least_side = side
      continue
    }

    is_hurried = found.surprise >= hurried_surprise
    finer = max(finest_side(survey, found.corridor, open, is_hurried), least_side)
    if finer >= side { return take found.outlook }
    (best, corridor, side) = (take found.outlook, take found.corridor, finer)
  }
}

// Returns the least power of two that's affordable as a side, or else one that covers the area.
fn finest_side(survey: Survey, corridor: Corridor, open: Clearance, is_hurried: Bool) -> Int {
  area = corridor.area(survey)
  if work(survey, corridor, 1) <= usual_work and needs_cells(survey, area, open) { return 1 }

  var side = 1
  while side < max(area.width, area.height)
      and work(survey, corridor, side) > allowance(survey, side, is_hurried) {
    side *= 2
  }

  side
}

// Among rocks, even the smallest blocks can show a way between two detections where there's none.
// If one of those may be false, that would lead every guess to the first.
fn needs_cells(survey: Survey, area: Area, open: Clearance) -> Bool {
  survey.detections.any(each => survey.receivers[each.receiver].noise > 0.0)
    and open.is_rough(survey.terrain, area)
}

// A lattice is worth more work if the next coarser one would lead the guesses badly. That does if
// its blocks are wider than a move, or than the range of a receiver that reported the tag. On a
// hurried trip, half a move is too wide.
fn allowance(survey: Survey, side: Int, is_hurried: Bool) -> F64 {
  coarser = 2 * side
  if is_hurried and 2 * coarser > survey.speed { return most_work }
  is_blurred = survey.detections.any(each => survey.receivers[each.receiver].range < F64(coarser))
  if coarser > survey.speed or is_blurred { usual_work } else { least_work }
}

// Returns about how much work it takes to make a lattice and sweep it both ways, or infinity if it
// would take too much memory.
fn work(survey: Survey, corridor: Corridor, side: Int) -> F64 {
  area = corridor.area(survey)
  per_row = area.width.ceil_div(side * lanes)
  strips = F64(per_row * area.height.ceil_div(side))
  swept = corridor.windows.sum(window => {
    across = min((window.width - 1).ceil_div(side * lanes) + 1, per_row)
    F64(across * window.height.ceil_div(side))
  })

  // The hops from a strip fill most of a rectangle.
  (width, height) = (min(survey.speed, area.width - 1), min(survey.speed, area.height - 1))
  hops = 0.8 * F64((2 * width.ceil_div(side) + 1) * (2 * height.ceil_div(side) + 1))
  if strips > max_strips or strips * hops > max_hops or swept > max_swept { return F64.infinity() }

  making = work_per_strip + work_per_cell * hops * F64(max(width, height) + 4)
  strips * making + 2.0 * swept * (work_per_step + hops)
}
