// One thread's view of the outlook, from which it reads its particles' promises.
import cpu/simd512
import ./batch
import ./frames
import ./outlook { Outlook }
import ./survey { Survey }
import ./terrain { Place }

// `by_patch` has the base 2 logarithm of each patch's promise in a frame. While it's flat, they all
// count as 1.
pub type Promises { by_patch: List<F32>, frame: Int? = none, is_flat: Bool = true }

pub fn Promises.new(ahead: Outlook) -> Promises {
  Promises { by_patch: List.filled(ahead.size, frames.log_least) }
}

pub fn Promises.go_to(edit self, step: Int, ahead: Outlook, survey: Survey) {
  @is_flat = step == survey.steps or ahead.frames.is_empty()
  if @is_flat { return }

  frame = ahead.frames.partition_point(each => each.last_step < step)
  if @frame == frame { return }
  shown = if @frame is some(at) { ahead.frames[at].strips[..] } else { [] }
  ahead.frames[frame].show(shown, edit @by_patch)
  @frame = frame
}

// Gives each particle the promise of its place, and scores it by that over the one that it had.
pub simd fn Promises.score(
  self,
  ahead: Outlook,
  map_width: u16,
  places: [Place],
  edit log_promises: [F32],
  edit scores: [F32],
) {
  require log_promises.size == places.size, scores.size == places.size
  require places.size <= batch.capacity

  simd512.enable()
  if @is_flat {
    for at, edit promise in log_promises { scores[at] = -replace(edit promise, 0.0) }
    return
  }

  (numbers, by_patch) = (ahead.numbers[..], @by_patch[..])
  batch.look_up(
    places,
    map_width,
    cell => by_patch[numbers[cell]],
    (at, promise) => {
      scores[at] = promise - replace(edit log_promises[at], promise)
    },
  )
}
