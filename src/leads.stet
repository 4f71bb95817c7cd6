// Picks the detections that are worth heading for, when any of them may be false.
//
// A *chain* is a choice of which detections are true. Its score is a rough base 2 logarithm of how
// much likelier it makes the survey than if they all were false. That ignores rock and silence, so
// it only nominates a few *leads* for each step, and the particles decide between them.
import ./lure { Trip }
import ./survey { Survey }

// How many leads a step has, and how many of the ways to a detection are remembered.
const max_leads = 6

// This many more are kept in reserve, to take over from those whose trips haven't yet begun.
const max_candidates = 64

// A detection that can't be false counts for more than any trip to it could cost.
const score_of_sure = 1e6

// A chain that scores this much less than the best isn't worth a search for a way around rock.
const unlikely_shortfall = 30.0

// A detection at `step`, which could be the next true one. `worth` is the score of the best chain
// from there on, given that the receiver really hears the tag.
pub data Lead { trip: Trip, step: Int, worth: F64, is_likely: Bool }

// The leads only change at a detection. `gaps` has them from each on, the latest first.
pub type Leads { gaps: List<Gap> }
data Gap { first: Int, leads: List<Lead> }

// The start, which has no receiver, or a detection. `past` is the score of the best chain up to and
// including it, and `future` is that of the best one on from it.
data Link { step: Int, receiver: Int?, past: F64, future: F64 = 0.0, ways: List<Way> = [] }

// `from` is the position of an earlier link, and `score` is that of the trip from there.
data Way { from: Int, score: F64 }

// A lead, with the score of the best chain that takes its trip.
data Candidate { lead: Lead, score: F64 }

pub fn Leads.new(survey: Survey) -> Leads {
  var links = links_of(survey), open = List<Candidate>(), gaps = List<Gap>()
  best = links.map(link => link.past).max_by(score => score) else panic("the start is a link")
  for at in reverse 0..links.size {
    link = copy links[at]
    if not (gaps.last()?.first == link.step) {
      open = strongest(open.filter(each => each.departure() <= link.step))
      gaps.push(Gap { first: link.step, leads: distinct_leads(open) })
    }

    to = link.receiver else break
    worth = score_of_true(to, survey) + link.future
    for way in link.ways {
      edit from = links[way.from]
      from.future = max(from.future, way.score + worth)
      if from.step == link.step { continue }
      score = from.past + way.score + worth
      trip = Trip { from: from.receiver, to, wait: link.step - from.step }
      is_likely = score > best - unlikely_shortfall
      open.push(Candidate { lead: Lead { trip, step: link.step, worth, is_likely }, score })
    }
  }

  Leads { gaps }
}

// Returns the leads of an animal that's leaving this step, the best first.
pub fn Leads.at(self, step: Int) -> [Lead] {
  @gaps[@gaps.partition_point(gap => gap.first > step)].leads
}

// Returns each lead's trip, and whether it's likely.
pub fn Leads.trips(self) -> Map<Trip, Bool> {
  Map.of(@gaps.flat_map(gap => gap.leads), lead => (lead.trip, lead.is_likely))
}

fn score_of_true(receiver: Int, survey: Survey) -> F64 {
  noise = survey.receivers[receiver].noise
  if noise > 0.0 { -noise.log2() } else { score_of_sure }
}

// Returns the start, and then each detection that could be true, with the best ways to it.
fn links_of(survey: Survey) -> List<Link> {
  var links: List<Link> = [Link { step: 0, receiver: none, past: 0.0 }]
  var sources: Map<Int?, List<Int>> = Map.of_pairs([(none, [0])])
  detections = survey.detections
    .filter(detection => not survey.is_mute(detection.step))
    .sorted_by(detection => (detection.step, survey.receivers[detection.receiver].range))
  for detection in detections {
    (step, receiver) = (detection.step, detection.receiver)
    ways = best_ways(step, receiver, sources, links, survey)
    best = ways.first() else continue
    past = links[best.from].past + best.score + score_of_true(receiver, survey)
    links.push(Link { step, receiver, past, ways })
    add_source(edit sources.get_or_insert(receiver, []), links)
  }

  links
}

// Adds the newest link to those at its receiver that a trip may leave from. To keep them few, of
// two whose ages are within the same power of two it only keeps the better.
fn add_source(edit sources: List<Int>, links: [Link]) {
  newest = links.size - 1
  sources.push(newest)
  sources = sources
    .chunks_by(at => (links[newest].step - links[at].step).bit_width())
    .map(alike => alike.max_by(at => links[at].past) else panic("a chunk isn't empty"))
}

// Returns the best ways to a detection, the best first. Each is from a different receiver.
fn best_ways(
  step: Int,
  to: Int,
  sources: Map<Int?, List<Int>>,
  links: [Link],
  survey: Survey,
) -> List<Way> {
  var ways = List<Way>(), least = -F64.infinity()
  for from, earlier in sources {
    var best: Way? = none, to_beat = least
    for at in reverse earlier {
      if links[at].past <= to_beat { continue }  // A trip never adds to a score.
      score = Trip { from, to, wait: step - links[at].step }.log_chance(survey) else continue
      if links[at].past + score > to_beat {
        (best, to_beat) = (Way { from: at, score }, links[at].past + score)
      }
    }

    way = best else continue
    ways.insert(ways.partition_point(other => links[other.from].past + other.score >= to_beat), way)
    ways.truncate(max_leads)
    if ways.get(max_leads - 1) is some(last) { least = links[last.from].past + last.score }
  }

  ways
}

fn Candidate.departure(self) -> Int { @lead.step - @lead.trip.wait }

// Routes that follow a lead are also well placed for its receiver's later detections.
fn Lead.covers(self, other: Lead) -> Bool { @trip.to == other.trip.to and @step <= other.step }

// Returns the best first, but for any that a better one covers for the whole of its trip.
fn strongest(candidates: [Candidate]) -> List<Candidate> {
  var kept = List<Candidate>()
  for next in candidates.sorted_by(each => -each.score) {
    if kept.size == max_candidates { break }
    if not kept.any(each => each.lead.covers(next.lead) and each.departure() <= next.departure()) {
      kept.push(next)
    }
  }

  kept
}

fn distinct_leads(candidates: [Candidate]) -> List<Lead> {
  var leads = List<Lead>()
  for next in candidates {
    if leads.size == max_leads { break }
    if not leads.any(lead => lead.covers(next.lead)) { leads.push(next.lead) }
  }

  leads
}
