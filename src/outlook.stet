// Favors the guesses that are well placed for all that the receivers will report.
//
// After a long silence almost no blind guess happens to be at the right receiver. So a particle's
// weight is multiplied by its *promise*, the chance of every later observation from its patch. Each
// move divides the last promise out again, and at the last step every promise is 1. So a rough
// promise wastes effort, but doesn't make the answer unfair.
import ./clearance { Clearance }
import ./corridor { Corridor }
import ./frames { Frame, Framer }
import ./hindsight { Hindsight }
import ./hops { Hops }
import ./lattice { Lattice }
import ./survey { Survey }

// `numbers` has each cell's patch, which is below `size`. The frames are in order of their steps.
pub type Outlook {
  pub readonly numbers: List<u32> = [],
  pub readonly size: Size = 0,
  pub readonly frames: List<Frame> = [],
}

// What a look at one lattice finds. The corridor has the patches that are worth a closer one.
// `surprise` is the greatest at any step. It's large if the animal made a long trip in a hurry.
pub data Look { outlook: Outlook, corridor: Corridor, surprise: Int }

// With this one, no place is favored.
pub fn Outlook.blind() -> Outlook { Outlook {} }

// Looks at a lattice with this side, and keeps the part of the corridor where a patch's chance is
// above `log_kept`. Returns none if the frames would have more than `max_strips` in all.
pub fn look(
  survey: Survey,
  corridor: Corridor,
  side: Int,
  open: Clearance,
  log_kept: F32,
  max_strips: Int,
) -> Look? {
  lattice = Lattice(survey.terrain, corridor.area(survey), side)
  hops = Hops(lattice, survey.speed, survey.terrain, open)
  var view = Hindsight(survey, lattice, hops, corridor), framer = Framer(lattice)
  var narrower = corridor, surprise = 0
  while view.step > 0 {
    framer.offer(view)
    if framer.strips > max_strips { return none }
    surprise = max(surprise, view.surprise)
    if view.likely_area(log_kept) is some(likely) { narrower.windows[view.step] = likely }
    view.step_back(narrower.windows[view.step])
  }

  (size, frames) = (lattice.size(), framer.into_frames())
  outlook = Outlook { numbers: lattice.into_numbers(), size, frames }
  Look { outlook, corridor: narrower, surprise }
}
