// One thread's view of the outlook, from which it reads its particles' promises.
import cpu/simd512
import ./batch
import ./outlook { Outlook }
import ./survey { Survey }
import ./terrain { Place }

// Has the promises that a particle leaves on its way to a step, and those that it arrives in.
pub type Promises { last: View, next: View }

// Has each patch's promise in a frame. While it's `flat`, they all count as 1.
type View { by_patch: List<F32>, frame: Int? = none, is_flat: Bool = true }

pub fn Promises.new(ahead: Outlook) -> Promises {
  view = View { by_patch: List.filled(ahead.size, outlook.log_least) }
  Promises { last: view, next: view }
}

// It has to be called for each step in turn, from 1 on. Every guess is launched with a promise of 1.
pub fn Promises.go_to(edit self, step: Int, ahead: Outlook, survey: Survey) {
  swap(edit @last, edit @next)
  @next.is_flat = step == survey.steps or ahead.frames.is_empty()
  if @next.is_flat { return }

  frame = ahead.frames.partition_point(each => each.last_step < step)
  if @next.frame == frame { return }
  shown = if @next.frame is some(at) { ahead.frames[at].strips[..] } else { [] }
  ahead.frames[frame].show(shown, edit @next.by_patch)
  @next.frame = frame
}

// Sets each score to the base 2 logarithm of its place's promise, over that of its origin.
pub fn Promises.score(
  self,
  ahead: Outlook,
  map_width: u16,
  origins: [Place],
  places: [Place],
  edit scores: [F32],
) {
  scores.fill(0.0)
  if not @last.is_flat { add(-1.0, @last.by_patch, ahead.numbers, map_width, origins, edit scores) }
  if not @next.is_flat { add(1.0, @next.by_patch, ahead.numbers, map_width, places, edit scores) }
}

simd fn add(sign: F32, by_patch: [F32], numbers: [u32], width: u16, places: [Place], edit scores: [F32]) {
  require scores.size == places.size, places.size <= batch.capacity

  // Single reads from a list of cells are faster than a gather instruction.
  simd512.enable()
  var cells = [u32(0); batch.capacity]
  for at, place in places { cells[at] = place.cell(width) }
  for row in 0..places.size / 16 {
    var found = [F32(0); 16]
    for lane in 0..16 { found[lane] = by_patch[numbers[cells[row * 16 + lane]]] }
    for lane in 0..16 { scores[row * 16 + lane] += sign * found[lane] }
  }

  for at in places.size / 16 * 16..places.size { scores[at] += sign * by_patch[numbers[cells[at]]] }
}
