// Runs the cascade on several threads.
import cores
import random
import ./cascade { Outcome, Share }
import ./model { Model }
import ./survey { StepCount }

pub type ThreadCount = Int where it >= 1

// Divides the guesses and the pool among as many of the threads as can each have a guess, and room
// for a whole route.
pub fn divide(whole: Share, max_threads: ThreadCount, steps: StepCount) -> List<Share> {
  require whole.slots > steps
  claim result.sum(share => share.slots) == whole.slots
  claim result.sum(share => share.guesses) == whole.guesses
  claim every share in result { share.slots > steps }

  threads = min(max_threads, min(whole.guesses, whole.slots / (steps + 1)))
  var shares = List<Share>(), guesses_left = Int(whole.guesses), slots_left = Int(whole.slots)
  for thread in 0..threads {
    invariant shares.sum(share => share.slots) + slots_left == whole.slots
    invariant shares.sum(share => share.guesses) + guesses_left == whole.guesses

    threads_left = threads - thread
    share = Share { guesses: guesses_left / threads_left, slots: slots_left / threads_left }
    guesses_left -= share.guesses
    slots_left -= share.slots
    shares.push(share)
  }

  shares
}

// Returns each thread's outcome. The threads only meet to add to the running averages.
pub fn run(model: Model, whole: Share, max_threads: ThreadCount, seed: Int) -> List<Outcome> {
  claim result.sum(outcome => outcome.pool.limit) == whole.slots
  claim result.sum(outcome => outcome.pool.peak) <= whole.slots
  claim every outcome in result {
    every end in outcome.ends { end.is_reached(model, outcome.pool) }
  }

  shares = divide(whole, max_threads, model.survey.steps)
  threads = List.filled_by(shares.size, thread => thread)
  cores.map(threads, thread => cascade.run(model, shares[thread], random.stream(seed, thread)))
}
