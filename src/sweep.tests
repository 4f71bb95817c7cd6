import random
import ./clearance { Clearance }
import ./plain
import ./samples { scrub_map }

// Returns a survey of a small map, with noise and outages, that may or may not be possible.
fn odd_survey(edit rng: random.Rng) -> Survey {
  var text = "steps 9\nspeed {1 + rng.below(4)}\nstart 0 0\nmute 4 4\ndown r0 6 7\n"
  for at in 0..3 {
    range = [1e-300, 2.236068, 4.0, 9.0, 1.7e308][rng.below(5)]
    noise = [0.0, 1e-9, 0.1][rng.below(3)]
    text.add("receiver r{at} {rng.below(20)} {rng.below(4)} {range}\nnoise {noise} r{at}\n")
    if rng.chance(0.7) { text.add("heard {[2, 5, 8, 9][rng.below(4)]} r{at}\n") }
  }

  survey.parse(text + scrub_map(20, 4, edit rng))
}

test "on single cells, a sweep either way finds the exact chance of the observations" (seed: u16) {
  var rng = random.new(seed)
  known = odd_survey(edit rng)
  ground = known.terrain
  whole = ground.area_around(known.start, 99.0)
  lattice = Lattice(ground, whole, 1)
  hops = Hops(lattice, known.speed, ground, Clearance(ground))
  var sweep = Sweep(known, lattice, hops)
  sweep.begin_at_start()
  for step in 1..=known.steps {
    sweep.hop(whole)
    sweep.observe(step, whole)
  }

  forward = sweep.log_evidence()
  sweep.begin_at_end(whole)
  for step in reverse 1..=known.steps {
    sweep.observe(step, whole)
    sweep.hop(whole)
  }

  evidence = plain.exact(known).evidence_over_noise
  for found in [forward, sweep.log_unit + F64(sweep.values[lattice.numbers[0]])] {
    expect if evidence > 0.0 { (found - evidence.log2()).abs() < 1e-3 } else { found < -9e4 }
  }
}
