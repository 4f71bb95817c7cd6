// What the rangers know.
part parser

import ./spans { Span, Spans }
import ./terrain { Area, Place, Terrain }

// No move could be longer than a map's side.
pub type Speed = Int where 0 <= it <= terrain.max_side
pub type StepCount = Int where 1 <= it < 1 << 32

// The chance that a receiver reports the tag at a step when it doesn't really hear it.
pub type Noise = F64 where it == 0.0 or 1e-9 <= it <= 0.1

pub data Receiver { name: Text, place: Place, range: F64, noise: Noise = 0.0 }

// The animal is at `start` at step 0, and is listened for at each step from 1 to `steps`.
pub type Survey {
  pub readonly terrain: Terrain,
  pub readonly start: Place,
  pub readonly steps: StepCount,
  pub readonly speed: Speed,
  pub readonly receivers: List<Receiver>,
  pub readonly detections: List<Detection>,  // These are sorted, and have no repeats.
  outages: Map<Int, Spans>,                  // Each key is a position in `receivers`.
  mute: Spans,
}
  claim @terrain.is_ground(@start.x, @start.y)
  claim are_in_order(@detections, @steps)

// `receiver` is a position in the survey's `receivers`.
pub data Detection { step: Int, receiver: Int }

spec fn are_in_order(detections: [Detection], steps: Int) -> Bool {
  every at, detection in detections {
    1 <= detection.step <= steps
      and every earlier in 0..at { detections[earlier].step <= detection.step }
  }
}

// Steps `first` to `last`, at which the receiver with this position in `receivers` heard nothing.
pub data Silence { receiver: Int, first: Int, last: Int }

// Returns the part of the map that a receiver's range covers.
pub fn Survey.area_near(self, receiver: Int) -> Area {
  @terrain.area_around(@receivers[receiver].place, @receivers[receiver].range)
}

pub fn Survey.is_mute(self, step: Int) -> Bool { @mute.has(step) }

pub fn Survey.is_down(self, receiver: Int, step: Int) -> Bool {
  @outages.get(receiver) is some(down) and down.has(step)
}

// Returns the positions in `receivers` of those that are down.
pub fn Survey.down_at(self, step: Int) -> List<Int> {
  @outages.filter_map((receiver, down) => if down.has(step) { receiver } else { none })
}

// Whether the receiver could really have heard the tag at this step, had it been in range.
pub fn Survey.is_audible(self, receiver: Int, step: Int) -> Bool {
  not @is_mute(step) and not @is_down(receiver, step)
}

fn Survey.detections_by(self, step: Int) -> Int {
  @detections.partition_point(detection => detection.step <= step)
}

pub fn Survey.detections_at(self, step: Int) -> [Detection] {
  @detections[@detections_by(step - 1)..@detections_by(step)]
}

// Returns the positions in `receivers` of those that reported the tag at this step.
pub fn Survey.hearers_at(self, step: Int) -> List<Int> {
  @detections_at(step).map(detection => detection.receiver)
}

// Of the receivers that heard the tag, the one with the shortest range says most about where it
// was. Returns its position in `receivers`.
pub fn Survey.keenest_at(self, step: Int) -> Int {
  @detections_at(step).min_by(detection => @receivers[detection.receiver].range)?.receiver
    else panic("a receiver heard it")
}

// Returns the first step after this one at which the tag was heard.
pub fn Survey.next_heard_after(self, step: Int) -> Int? {
  @detections.get(@detections_by(step))?.step
}

spec fn Survey.has_heard(self, receiver: Int, step: Int) -> Bool {
  any detection in @detections { detection.receiver == receiver and detection.step == step }
}

// Whether the receiver heard nothing at those steps, and they can't be made longer at either end.
pub spec fn Survey.is_silence(self, run: Silence) -> Bool {
  0 <= run.receiver < @receivers.size
    and 1 <= run.first <= run.last <= @steps
    and (every detection in @detections {
      not (detection.receiver == run.receiver and run.first <= detection.step <= run.last)
    })
    and (run.first == 1 or @has_heard(run.receiver, run.first - 1))
    and (run.last == @steps or @has_heard(run.receiver, run.last + 1))
}

// Whether `step` is just after the receiver's last detection, or is 1 if it has none.
spec fn follows_last(detections: [Detection], receiver: Int, step: Int) -> Bool {
  (step == 1 or any each in detections { each.receiver == receiver and each.step == step - 1 })
    and every each in detections { each.receiver != receiver or each.step < step }
}

pub fn Survey.silences(self) -> List<Silence> {
  claim every run: Silence { result.has(run) == @is_silence(run) }

  var silences = List<Silence>(), silent_since = List.filled(@receivers.size, 1)
  for done, detection in @detections {
    invariant every receiver, first in silent_since {
      follows_last(@detections[..done], receiver, first)
    }

    invariant every run: Silence {
      silences.has(run) == (@is_silence(run) and run.last + 1 < silent_since[run.receiver])
    }

    (receiver, first) = (detection.receiver, silent_since[detection.receiver])
    if first < detection.step {
      silences.push(Silence { receiver, first, last: detection.step - 1 })
    }

    silent_since[receiver] = detection.step + 1
  }

  for receiver, first in silent_since {
    invariant every run: Silence {
      silences.has(run) == (@is_silence(run) and (run.last < @steps or run.receiver < receiver))
    }

    if first <= @steps { silences.push(Silence { receiver, first, last: @steps }) }
  }

  silences
}
