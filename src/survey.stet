// What the rangers know, and the file that they write it in. README.md describes the format.
import ./spans { Span, Spans }
import ./terrain { Area, Place, Terrain }

// No move could be longer than a map's side.
pub type Speed = Int where 0 <= it <= terrain.max_side
pub type StepCount = Int where 1 <= it < 1 << 32

// The chance that a receiver reports the tag at a step when it doesn't really hear it.
pub type Noise = F64 where it == 0.0 or 1e-9 <= it <= 0.1

pub data Receiver { name: Text, place: Place, range: F64, noise: Noise = 0.0 }

// The animal is at `start` at step 0, and is listened for at each step from 1 to `steps`.
pub type Survey {
  pub readonly terrain: Terrain,
  pub readonly start: Place,
  pub readonly steps: StepCount,
  pub readonly speed: Speed,
  pub readonly receivers: List<Receiver>,
  pub readonly detections: List<Detection>,  // These are sorted, and have no repeats.
  outages: Map<Int, Spans>,                  // Each key is a position in `receivers`.
  mute: Spans,
}
  claim @terrain.is_ground(@start.x, @start.y)
  claim are_in_order(@detections, @steps)

// `receiver` is a position in the survey's `receivers`.
pub data Detection { step: Int, receiver: Int }

spec fn are_in_order(detections: [Detection], steps: Int) -> Bool {
  every at, detection in detections {
    1 <= detection.step <= steps
      and every earlier in 0..at { detections[earlier].step <= detection.step }
  }
}

// Steps `first` to `last`, at which the receiver with this position in `receivers` heard nothing.
pub data Silence { receiver: Int, first: Int, last: Int }

pub table Problem   | message: Str {
  not_utf8          | "the line isn't UTF-8"
  unknown_line      | "expected steps, speed, start, receiver, heard, down, mute, noise or map"
  bad_steps         | "expected `steps N`, with N from 1 to 4294967295"
  bad_speed         | "expected `speed CELLS`, with CELLS from 0 to 65535"
  bad_start         | "expected `start X Y`, in whole numbers"
  bad_receiver      | "expected `receiver NAME X Y RANGE`, with whole X and Y and RANGE above 0"
  marked_name       | "a receiver's name can't end in ?, which marks a false detection"
  bad_detection     | "expected `heard STEP NAME`, with a whole STEP"
  bad_outage        | "expected `down NAME FIRST LAST`, with whole FIRST and LAST"
  bad_mute          | "expected `mute FIRST LAST`, with whole FIRST and LAST"
  bad_noise         | "expected `noise CHANCE` or `noise CHANCE NAME`, with 0 or 0.000000001 to 0.1"
  repeated          | "this was already given"
  no_steps          | "there's no `steps` line"
  no_speed          | "there's no `speed` line"
  no_start          | "there's no `start` line"
  no_map            | "there's no map"
  bad_ground        | "a row of the map can only have . and #"
  uneven_rows       | "this row isn't as long as the first"
  map_too_large     | "a map can have at most 65535 rows and 65535 columns"
  off_the_map       | "that place is off the map"
  impassable_start  | "the start is on impassable ground"
  unknown_receiver  | "no receiver has that name"
  step_out_of_range | "the step has to be from 1 to the number of steps"
  backward_span     | "the first step is after the last"
  heard_while_down  | "that receiver was down at that step"
  heard_while_mute  | "the tag was mute at that step, and that receiver's noise is 0"
}

// `line` is none if the problem is that something's missing.
pub data Invalid { line: Int?, problem: Problem }

Invalid is Shown {
  fn text(self) -> Text {
    if @line is some(line) { "line {line}: {@problem.message}" } else { @problem.message }
  }
}

// Returns the part of the map that a receiver's range covers.
pub fn Survey.area_near(self, receiver: Int) -> Area {
  @terrain.area_around(@receivers[receiver].place, @receivers[receiver].range)
}

pub fn Survey.is_mute(self, step: Int) -> Bool { @mute.has(step) }

pub fn Survey.is_down(self, receiver: Int, step: Int) -> Bool {
  @outages.get(receiver) is some(down) and down.has(step)
}

// Returns the positions in `receivers` of those that are down.
pub fn Survey.down_at(self, step: Int) -> List<Int> {
  @outages.filter_map((receiver, down) => if down.has(step) { receiver } else { none })
}

// Whether the receiver could really have heard the tag at this step, had it been in range.
pub fn Survey.is_audible(self, receiver: Int, step: Int) -> Bool {
  not @is_mute(step) and not @is_down(receiver, step)
}

fn Survey.detections_by(self, step: Int) -> Int {
  @detections.partition_point(detection => detection.step <= step)
}

pub fn Survey.detections_at(self, step: Int) -> [Detection] {
  @detections[@detections_by(step - 1)..@detections_by(step)]
}

// Returns the positions in `receivers` of those that reported the tag at this step.
pub fn Survey.hearers_at(self, step: Int) -> List<Int> {
  @detections_at(step).map(detection => detection.receiver)
}

// Of the receivers that heard the tag, the one with the shortest range says most about where it
// was. Returns its position in `receivers`.
pub fn Survey.keenest_at(self, step: Int) -> Int {
  @detections_at(step).min_by(detection => @receivers[detection.receiver].range)?.receiver
    else panic("a receiver heard it")
}

// Returns the first step after this one at which the tag was heard.
pub fn Survey.next_heard_after(self, step: Int) -> Int? {
  @detections.get(@detections_by(step))?.step
}

spec fn Survey.has_heard(self, receiver: Int, step: Int) -> Bool {
  any detection in @detections { detection.receiver == receiver and detection.step == step }
}

// Whether the receiver heard nothing at those steps, and they can't be made longer at either end.
pub spec fn Survey.is_silence(self, run: Silence) -> Bool {
  0 <= run.receiver < @receivers.size
    and 1 <= run.first <= run.last <= @steps
    and (every detection in @detections {
      not (detection.receiver == run.receiver and run.first <= detection.step <= run.last)
    })
    and (run.first == 1 or @has_heard(run.receiver, run.first - 1))
    and (run.last == @steps or @has_heard(run.receiver, run.last + 1))
}

// Whether `step` is just after the receiver's last detection, or is 1 if it has none.
spec fn follows_last(detections: [Detection], receiver: Int, step: Int) -> Bool {
  (step == 1 or any each in detections { each.receiver == receiver and each.step == step - 1 })
    and every each in detections { each.receiver != receiver or each.step < step }
}

pub fn Survey.silences(self) -> List<Silence> {
  claim every run: Silence { result.has(run) == @is_silence(run) }

  var silences = List<Silence>(), silent_since = List.filled(@receivers.size, 1)
  for done, detection in @detections {
    invariant every receiver, first in silent_since {
      follows_last(@detections[..done], receiver, first)
    }

    invariant every run: Silence {
      silences.has(run) == (@is_silence(run) and run.last + 1 < silent_since[run.receiver])
    }

    (receiver, first) = (detection.receiver, silent_since[detection.receiver])
    if first < detection.step {
      silences.push(Silence { receiver, first, last: detection.step - 1 })
    }

    silent_since[receiver] = detection.step + 1
  }

  for receiver, first in silent_since {
    invariant every run: Silence {
      silences.has(run) == (@is_silence(run) and (run.last < @steps or run.receiver < receiver))
    }

    if first <= @steps { silences.push(Silence { receiver, first, last: @steps }) }
  }

  silences
}

const byte_order_mark = "\u{feff}"

pub fn parse(input: [u8]) -> Survey fails Invalid {
  text = input.strip_prefix(byte_order_mark) else input
  var draft = Draft {}, line = 0
  for bytes in text.trim_end().split('\n') {
    line += 1
    draft.add_line(line, bytes.trim()) catch problem { fail Invalid { line, problem } }
  }

  draft.finish()
}

// The lines that have been read so far. They can refer to later ones, so each keeps its number
// until it can be checked.
type Draft {
  steps: StepCount? = none,
  speed: Speed? = none,
  start: PlaceLine? = none,
  receivers: Map<Text, ReceiverLine> = Map(),
  detections: List<DetectionLine> = [],
  outages: List<OutageLine> = [],
  mute: List<SpanLine> = [],
  noise: Noise? = none,
  own_noise: Map<Text, NoiseLine> = Map(),
  is_in_map: Bool = false,
  rows: List<[u8]> = [],
}

data PlaceLine { line: Int, x: Int, y: Int }
data ReceiverLine { index: Int, at: PlaceLine, range: F64 }
data DetectionLine { line: Int, step: Int, name: Text }
data SpanLine { line: Int, span: Span }
data OutageLine { name: Text, during: SpanLine }
data NoiseLine { line: Int, noise: Noise }

fn Draft.add_line(edit self, line: Int, bytes: [u8]) fails Problem {
  from bytes

  if @is_in_map { return @add_row(bytes) }

  text = bytes.utf8() else fail Problem.not_utf8
  if text.is_empty() or text.starts_with("//") { return }
  words = text.words().list()
  match words {
    ["steps", ..] => set_once(edit @steps, parse_steps(words) else fail Problem.bad_steps)
    ["speed", ..] => set_once(edit @speed, parse_speed(words) else fail Problem.bad_speed)
    ["start", x, y] => set_once(edit @start, parse_place(line, x, y) else fail Problem.bad_start)
    ["start", ..] => fail Problem.bad_start
    ["receiver", name, x, y, range_text] => {
      at = parse_place(line, x, y) else fail Problem.bad_receiver
      range = parse_range(range_text) else fail Problem.bad_receiver
      if name.ends_with("?") { fail Problem.marked_name }
      if @receivers.has(name) { fail Problem.repeated }
      @receivers[name] = ReceiverLine { index: @receivers.size, at, range }
    }
    ["receiver", ..] => fail Problem.bad_receiver
    ["heard", step_text, name] => {
      step = step_text.to_int() else fail Problem.bad_detection
      @detections.push(DetectionLine { line, step, name })
    }
    ["heard", ..] => fail Problem.bad_detection
    ["down", name, first, last] => {
      during = parse_span(line, first, last) else fail Problem.bad_outage
      @outages.push(OutageLine { name, during })
    }
    ["down", ..] => fail Problem.bad_outage
    ["mute", first, last] => @mute.push(parse_span(line, first, last) else fail Problem.bad_mute)
    ["mute", ..] => fail Problem.bad_mute
    ["noise", chance] => set_once(edit @noise, parse_noise(chance) else fail Problem.bad_noise)
    ["noise", chance, name] => {
      noise = parse_noise(chance) else fail Problem.bad_noise
      if @own_noise.has(name) { fail Problem.repeated }
      @own_noise[name] = NoiseLine { line, noise }
    }
    ["noise", ..] => fail Problem.bad_noise
    ["map"] => @is_in_map = true
    else => fail Problem.unknown_line
  }
}

fn set_once<T: Owned>(edit setting: T?, take value: T) fails Problem {
  if setting is not none { fail Problem.repeated }
  setting = value
}

fn parse_steps(words: [Str]) -> StepCount? {
  [_, number] = words else return none
  StepCount.of(try number.to_int())
}

fn parse_speed(words: [Str]) -> Speed? {
  [_, number] = words else return none
  Speed.of(try number.to_int())
}

fn parse_place(line: Int, x: Str, y: Str) -> PlaceLine? {
  PlaceLine { line, x: try x.to_int(), y: try y.to_int() }
}

fn parse_span(line: Int, first: Str, last: Str) -> SpanLine? {
  SpanLine { line, span: Span { first: try first.to_int(), last: try last.to_int() } }
}

fn parse_range(text: Str) -> F64? {
  range = try text.to_float()
  if range > 0.0 and range.is_finite() { range } else { none }
}

fn parse_noise(text: Str) -> Noise? {
  chance = try text.to_float()
  (digits, _) = text.lower_ascii().cut('e')
  was_rounded_off = chance == 0.0 and digits.bytes.any(digit => digit is '1'..='9')
  if was_rounded_off { none } else { Noise.of(chance) }
}

fn Draft.add_row(edit self, row: [u8]) fails Problem {
  from row

  var strays: u8 = 0
  for cell in row { strays |= u8((cell != '.') & (cell != '#')) }
  if row.is_empty() or strays != 0 { fail Problem.bad_ground }
  if row.size > terrain.max_side { fail Problem.map_too_large }
  if @rows.first() is some(first) and row.size != first.size { fail Problem.uneven_rows }
  if @rows.size == terrain.max_side { fail Problem.map_too_large }
  @rows.push(row)
}

fn Draft.finish(self) -> Survey fails Invalid {
  claim if succeeds {
    every heard in result.detections {
      not result.is_down(heard.receiver, heard.step)
        and (not result.is_mute(heard.step) or result.receivers.get(heard.receiver)?.noise != 0.0)
    }
  }

  steps = @steps else fail Invalid { line: none, problem: :no_steps }
  speed = @speed else fail Invalid { line: none, problem: :no_speed }
  start_line = @start else fail Invalid { line: none, problem: :no_start }
  if @rows.is_empty() { fail Invalid { line: none, problem: :no_map } }
  ground = Terrain(@rows)

  start = start_line.place_on(ground)
  if not ground.is_open(start) {
    fail Invalid { line: start_line.line, problem: :impassable_start }
  }

  var receivers = @receivers.map((name, receiver) => {
    Receiver {
      name,
      place: receiver.at.place_on(ground),
      range: receiver.range,
      noise: @noise else 0.0,
    }
  })

  for name, own in @own_noise { receivers[@receiver_named(name, own.line)].noise = own.noise }

  known = Survey {
    terrain: ground,
    start,
    steps,
    speed,
    receivers,
    detections: @sorted_detections(steps),
    outages: @outages_by_receiver(steps),
    mute: Spans(@mute.map(during => during.span_within(steps))),
  }

  for heard in @detections {
    if known.objection(@receiver_named(heard.name, heard.line), heard.step) is some(problem) {
      fail Invalid { line: heard.line, problem }
    }
  }

  known
}

// Says why a receiver can't have reported the tag at this step, wherever the animal was.
fn Survey.objection(self, receiver: Int, step: Int) -> Problem? {
  if @is_down(receiver, step) { return :heard_while_down }
  if @is_mute(step) and @receivers[receiver].noise == 0.0 { return :heard_while_mute }
  none
}

// Returns its position in the survey's `receivers`.
fn Draft.receiver_named(self, name: Str, line: Int) -> Int fails Invalid {
  @receivers.get(name)?.index else fail Invalid { line, problem: :unknown_receiver }
}

fn SpanLine.span_within(self, steps: StepCount) -> Span fails Invalid {
  if @span.first > @span.last { fail Invalid { line: @line, problem: :backward_span } }
  if @span.first < 1 or @span.last > steps {
    fail Invalid { line: @line, problem: :step_out_of_range }
  }

  @span
}

fn Draft.outages_by_receiver(self, steps: StepCount) -> Map<Int, Spans> fails Invalid {
  var given = Map<Int, List<Span>>()
  for outage in @outages {
    receiver = @receiver_named(outage.name, outage.during.line)
    given.get_or_insert(receiver, []).push(outage.during.span_within(steps))
  }

  Map.of_pairs(given.map((receiver, down) => (receiver, Spans(down))))
}

fn PlaceLine.place_on(self, ground: Terrain) -> Place fails Invalid {
  ground.place_at(@x, @y) else fail Invalid { line: @line, problem: :off_the_map }
}

fn Draft.sorted_detections(self, steps: StepCount) -> List<Detection> fails Invalid {
  claim if succeeds { are_in_order(result, steps) }
  claim if succeeds {
    every detection in result {
      any heard in @detections {
        heard.step == detection.step and @receivers.get(heard.name)?.index == detection.receiver
      }
    }
  }

  var detections = @detections.map(heard => {
    line = heard.line
    receiver = @receiver_named(heard.name, line)
    if not (1 <= heard.step <= steps) { fail Invalid { line, problem: :step_out_of_range } }
    Detection { step: heard.step, receiver }
  })

  detections.sort_by(detection => (detection.step, detection.receiver))
  detections.dedup()
  detections
}
