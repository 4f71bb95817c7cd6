// Reads a survey from the file that the rangers write. README.md describes the format.
//
// This is a part of the survey's module, so that nothing else can make a Survey.
part of survey

pub table Problem   | message: Str {
  not_utf8          | "the line isn't UTF-8"
  unknown_line      | "expected steps, speed, start, receiver, heard, down, mute, noise or map"
  bad_steps         | "expected `steps N`, with N from 1 to 4294967295"
  bad_speed         | "expected `speed CELLS`, with CELLS from 0 to 65535"
  bad_start         | "expected `start X Y`, in whole numbers"
  bad_receiver      | "expected `receiver NAME X Y RANGE`, with whole X and Y and RANGE above 0"
  marked_name       | "a receiver's name can't end in ?, which marks a false detection"
  bad_detection     | "expected `heard STEP NAME`, with a whole STEP"
  bad_outage        | "expected `down NAME FIRST LAST`, with whole FIRST and LAST"
  bad_mute          | "expected `mute FIRST LAST`, with whole FIRST and LAST"
  bad_noise         | "expected `noise CHANCE` or `noise CHANCE NAME`, with 0 or 0.000000001 to 0.1"
  repeated          | "this was already given"
  no_steps          | "there's no `steps` line"
  no_speed          | "there's no `speed` line"
  no_start          | "there's no `start` line"
  no_map            | "there's no map"
  bad_ground        | "a row of the map can only have . and #"
  uneven_rows       | "this row isn't as long as the first"
  map_too_large     | "a map can have at most 65535 rows and 65535 columns"
  off_the_map       | "that place is off the map"
  impassable_start  | "the start is on impassable ground"
  unknown_receiver  | "no receiver has that name"
  step_out_of_range | "the step has to be from 1 to the number of steps"
  backward_span     | "the first step is after the last"
  heard_while_down  | "that receiver was down at that step"
  heard_while_mute  | "the tag was mute at that step, and that receiver's noise is 0"
}

// `line` is none if the problem is that something's missing.
pub data Invalid { line: Int?, problem: Problem }

Invalid is Shown {
  fn text(self) -> Text {
    if @line is some(line) { "line {line}: {@problem.message}" } else { @problem.message }
  }
}

const byte_order_mark = "\u{feff}"

pub fn parse(input: [u8]) -> Survey fails Invalid {
  text = input.strip_prefix(byte_order_mark) else input
  var draft = Draft {}, line = 0
  for bytes in text.trim_end().split('\n') {
    line += 1
    draft.add_line(line, bytes.trim()) catch problem { fail Invalid { line, problem } }
  }

  draft.finish()
}

// The lines that have been read so far. They can refer to later ones, so each keeps its number
// until it can be checked.
type Draft {
  steps: StepCount? = none,
  speed: Speed? = none,
  start: PlaceLine? = none,
  receivers: Map<Text, ReceiverLine> = Map(),
  detections: List<DetectionLine> = [],
  outages: List<OutageLine> = [],
  mute: List<SpanLine> = [],
  noise: Noise? = none,
  own_noise: Map<Text, NoiseLine> = Map(),
  is_in_map: Bool = false,
  rows: List<[u8]> = [],
}

data PlaceLine { line: Int, x: Int, y: Int }
data ReceiverLine { index: Int, at: PlaceLine, range: F64 }
data DetectionLine { line: Int, step: Int, name: Text }
data SpanLine { line: Int, span: Span }
data OutageLine { name: Text, during: SpanLine }
data NoiseLine { line: Int, noise: Noise }

fn Draft.add_line(edit self, line: Int, bytes: [u8]) fails Problem {
  from bytes

  if @is_in_map { return @add_row(bytes) }

  text = bytes.utf8() else fail Problem.not_utf8
  if text.is_empty() or text.starts_with("//") { return }
  words = text.words().list()
  match words {
    ["steps", ..] => set_once(edit @steps, parse_steps(words) else fail Problem.bad_steps)
    ["speed", ..] => set_once(edit @speed, parse_speed(words) else fail Problem.bad_speed)
    ["start", x, y] => set_once(edit @start, parse_place(line, x, y) else fail Problem.bad_start)
    ["start", ..] => fail Problem.bad_start
    ["receiver", name, x, y, range_text] => {
      at = parse_place(line, x, y) else fail Problem.bad_receiver
      range = parse_range(range_text) else fail Problem.bad_receiver
      if name.ends_with("?") { fail Problem.marked_name }
      if @receivers.has(name) { fail Problem.repeated }
      @receivers[name] = ReceiverLine { index: @receivers.size, at, range }
    }
    ["receiver", ..] => fail Problem.bad_receiver
    ["heard", step_text, name] => {
      step = step_text.to_int() else fail Problem.bad_detection
      @detections.push(DetectionLine { line, step, name })
    }
    ["heard", ..] => fail Problem.bad_detection
    ["down", name, first, last] => {
      during = parse_span(line, first, last) else fail Problem.bad_outage
      @outages.push(OutageLine { name, during })
    }
    ["down", ..] => fail Problem.bad_outage
    ["mute", first, last] => @mute.push(parse_span(line, first, last) else fail Problem.bad_mute)
    ["mute", ..] => fail Problem.bad_mute
    ["noise", chance] => set_once(edit @noise, parse_noise(chance) else fail Problem.bad_noise)
    ["noise", chance, name] => {
      noise = parse_noise(chance) else fail Problem.bad_noise
      if @own_noise.has(name) { fail Problem.repeated }
      @own_noise[name] = NoiseLine { line, noise }
    }
    ["noise", ..] => fail Problem.bad_noise
    ["map"] => @is_in_map = true
    else => fail Problem.unknown_line
  }
}

fn set_once<T: Owned>(edit setting: T?, take value: T) fails Problem {
  if setting is not none { fail Problem.repeated }
  setting = value
}

fn parse_steps(words: [Str]) -> StepCount? {
  [_, number] = words else return none
  StepCount.of(try number.to_int())
}

fn parse_speed(words: [Str]) -> Speed? {
  [_, number] = words else return none
  Speed.of(try number.to_int())
}

fn parse_place(line: Int, x: Str, y: Str) -> PlaceLine? {
  PlaceLine { line, x: try x.to_int(), y: try y.to_int() }
}

fn parse_span(line: Int, first: Str, last: Str) -> SpanLine? {
  SpanLine { line, span: Span { first: try first.to_int(), last: try last.to_int() } }
}

fn parse_range(text: Str) -> F64? {
  range = try text.to_float()
  if range > 0.0 and range.is_finite() { range } else { none }
}

fn parse_noise(text: Str) -> Noise? {
  chance = try text.to_float()
  (digits, _) = text.lower_ascii().cut('e')
  was_rounded_off = chance == 0.0 and digits.bytes.any(digit => digit is '1'..='9')
  if was_rounded_off { none } else { Noise.of(chance) }
}

fn Draft.add_row(edit self, row: [u8]) fails Problem {
  from row

  var strays: u8 = 0
  for cell in row { strays |= u8((cell != '.') & (cell != '#')) }
  if row.is_empty() or strays != 0 { fail Problem.bad_ground }
  if row.size > terrain.max_side { fail Problem.map_too_large }
  if @rows.first() is some(first) and row.size != first.size { fail Problem.uneven_rows }
  if @rows.size == terrain.max_side { fail Problem.map_too_large }
  @rows.push(row)
}

fn Draft.finish(self) -> Survey fails Invalid {
  claim if succeeds {
    every heard in result.detections {
      not result.is_down(heard.receiver, heard.step)
        and (not result.is_mute(heard.step) or result.receivers.get(heard.receiver)?.noise != 0.0)
    }
  }

  steps = @steps else fail Invalid { line: none, problem: :no_steps }
  speed = @speed else fail Invalid { line: none, problem: :no_speed }
  start_line = @start else fail Invalid { line: none, problem: :no_start }
  if @rows.is_empty() { fail Invalid { line: none, problem: :no_map } }
  ground = Terrain(@rows)

  start = start_line.place_on(ground)
  if not ground.is_open(start) {
    fail Invalid { line: start_line.line, problem: :impassable_start }
  }

  var receivers = @receivers.map((name, receiver) => {
    Receiver {
      name,
      place: receiver.at.place_on(ground),
      range: receiver.range,
      noise: @noise else 0.0,
    }
  })

  for name, own in @own_noise { receivers[@receiver_named(name, own.line)].noise = own.noise }

  known = Survey {
    terrain: ground,
    start,
    steps,
    speed,
    receivers,
    detections: @sorted_detections(steps),
    outages: @outages_by_receiver(steps),
    mute: Spans(@mute.map(during => during.span_within(steps))),
  }

  for heard in @detections {
    if known.objection(@receiver_named(heard.name, heard.line), heard.step) is some(problem) {
      fail Invalid { line: heard.line, problem }
    }
  }

  known
}

// Says why a receiver can't have reported the tag at this step, wherever the animal was.
fn Survey.objection(self, receiver: Int, step: Int) -> Problem? {
  if @is_down(receiver, step) { return :heard_while_down }
  if @is_mute(step) and @receivers[receiver].noise == 0.0 { return :heard_while_mute }
  none
}

// Returns its position in the survey's `receivers`.
fn Draft.receiver_named(self, name: Str, line: Int) -> Int fails Invalid {
  @receivers.get(name)?.index else fail Invalid { line, problem: :unknown_receiver }
}

fn SpanLine.span_within(self, steps: StepCount) -> Span fails Invalid {
  if @span.first > @span.last { fail Invalid { line: @line, problem: :backward_span } }
  if @span.first < 1 or @span.last > steps {
    fail Invalid { line: @line, problem: :step_out_of_range }
  }

  @span
}

fn Draft.outages_by_receiver(self, steps: StepCount) -> Map<Int, Spans> fails Invalid {
  var given = Map<Int, List<Span>>()
  for outage in @outages {
    receiver = @receiver_named(outage.name, outage.during.line)
    given.get_or_insert(receiver, []).push(outage.during.span_within(steps))
  }

  Map.of_pairs(given.map((receiver, down) => (receiver, Spans(down))))
}

fn PlaceLine.place_on(self, ground: Terrain) -> Place fails Invalid {
  ground.place_at(@x, @y) else fail Invalid { line: @line, problem: :off_the_map }
}

fn Draft.sorted_detections(self, steps: StepCount) -> List<Detection> fails Invalid {
  claim if succeeds { are_in_order(result, steps) }
  claim if succeeds {
    every detection in result {
      any heard in @detections {
        heard.step == detection.step and @receivers.get(heard.name)?.index == detection.receiver
      }
    }
  }

  var detections = @detections.map(heard => {
    line = heard.line
    receiver = @receiver_named(heard.name, line)
    if not (1 <= heard.step <= steps) { fail Invalid { line, problem: :step_out_of_range } }
    Detection { step: heard.step, receiver }
  })

  detections.sort_by(detection => (detection.step, detection.receiver))
  detections.dedup()
  detections
}
