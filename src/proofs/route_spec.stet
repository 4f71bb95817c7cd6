// The lemmas that keep the particles on course through each of the cascade's changes.
part of route_spec

proof fn only_low_bits_matter(gait: Gait, a: u64, b: u64, count: Int) {
  require 0 <= count <= gait.moves_per_trail()
  require a % (1 << (count * gait.bits_per_move())) == b % (1 << (count * gait.bits_per_move()))
  decreases count
  claim moves_in(gait, a, count) == moves_in(gait, b, count)

  if count > 0 {
    bits = gait.bits_per_move()
    prove gait.last_move(a) == gait.last_move(b)
    prove (a >> bits) % (1 << ((count - 1) * bits)) == (b >> bits) % (1 << ((count - 1) * bits))

    only_low_bits_matter(gait, a >> bits, b >> bits, count - 1)
  }
}

proof fn moves_split(gait: Gait, trail: u64, before: Int, recent: Int) {
  require before >= 0, 0 <= recent <= gait.moves_per_trail()
  decreases recent
  claim moves_in(gait, trail, before + recent)
    == moves_in(gait, trail >> (recent * gait.bits_per_move()), before)
      + moves_in(gait, trail, recent)

  if recent > 0 {
    bits = gait.bits_per_move()
    moves_split(gait, trail >> bits, before, recent - 1)
    prove ((trail >> bits) >> ((recent - 1) * bits)) == (trail >> (recent * bits))
  }
}

pub proof fn walk_ends_on_ground(model: Model, moves: [Offset], to: Place) {
  require is_walk(model, moves, to)
  claim model.survey.terrain.is_ground(to.x, to.y)

  if moves.last() is some(last) {
    from = to.minus(last)
    terrain.ends_are_ground(model.survey.terrain, from, to.x - from.x, to.y - from.y)
  }
}

pub proof fn walk_is_walkable(model: Model, moves: [Offset], to: Place) {
  require is_walk(model, moves, to)
  decreases moves.size
  claim is_walkable(model, places_along(moves, to))

  if moves.last() is some(last) {
    walk_is_walkable(model, moves[..moves.size - 1], to.minus(last))
  }
}

pub proof fn walk_has_one_end(model: Model, moves: [Offset], a: Place, b: Place) {
  require is_walk(model, moves, a), is_walk(model, moves, b)
  decreases moves.size
  claim a == b

  if moves.last() is some(last) {
    walk_has_one_end(model, moves[..moves.size - 1], a.minus(last), b.minus(last))
  }
}

pub proof fn moving_keeps_course(
  model: Model,
  stretches: [Stretch],
  ends: [u32],
  before: [Box<Batch>],
  after: [Box<Batch>],
  progress: Progress,
) {
  require are_on_course(model, stretches, ends, before, progress),
    0 <= progress.recent < model.gait.moves_per_trail()
  require every walker: Walker {
    if swarm.carries(after, walker) {
      swarm.follows(before, model.gait, model.survey.terrain, walker)
    }
  }

  spec next = Progress { ..progress, steps: progress.steps + 1, recent: progress.recent + 1 }
  claim are_on_course(model, stretches, ends, after, next)

  prove every walker: Walker {
    if swarm.carries(after, walker) {
      ends.has(walker.anchor) and is_on_course(model, stretches, ends, walker, next)
    }
  } by {
    prove every parent: Walker {
      if swarm.carries(before, parent)
          and swarm.is_child(model.gait, model.survey.terrain, parent, walker) {
        is_on_course(model, stretches, ends, walker, next)
      }
    } by {
      child_is_on_course(model, stretches, ends, parent, walker, progress)
    }
  }
}

proof fn child_is_on_course(
  model: Model,
  stretches: [Stretch],
  ends: [u32],
  parent: Walker,
  child: Walker,
  progress: Progress,
) {
  require is_on_course(model, stretches, ends, parent, progress),
    0 <= progress.recent < model.gait.moves_per_trail()
  require swarm.is_child(model.gait, model.survey.terrain, parent, child)

  spec next = Progress { ..progress, steps: progress.steps + 1, recent: progress.recent + 1 }
  claim is_on_course(model, stretches, ends, child, next)

  moves = moves_by(model.gait, stretches, parent, progress)
  walk_ends_on_ground(model, moves, parent.place)
  step_is_read_back(
    model.gait, model.survey.terrain, parent.place, parent.trail, child.place, child.trail,
    progress.recent,
  )
}

pub proof fn shifting_keeps_course(
  model: Model,
  stretches: [Stretch],
  ends: [u32],
  before: [Box<Batch>],
  after: [Box<Batch>],
  progress: Progress,
) {
  require are_on_course(model, stretches, ends, before, progress), progress.earlier == 0
  require every walker: Walker {
    if swarm.carries(after, walker) {
      any was: Walker {
        swarm.carries(before, was) and walker == Walker { ..was, earlier: was.trail }
      }
    }
  }

  spec next = Progress { steps: progress.steps, earlier: progress.recent }
  claim are_on_course(model, stretches, ends, after, next)
}

pub proof fn recording_keeps_course(
  model: Model,
  was: pool.Pool,
  routes: pool.Pool,
  before: [Box<Batch>],
  after: [Box<Batch>],
  progress: Progress,
  length: u8,
) {
  require are_on_course(model, was.stretches, was.ends, before, progress),
    progress.earlier + progress.recent == length
  require 0 <= progress.earlier <= model.gait.moves_per_trail(),
    0 <= progress.recent <= model.gait.moves_per_trail()
  require progress.earlier == 0 or progress.recent == model.gait.moves_per_trail()
  require every walker: Walker {
    if swarm.carries(after, walker) {
      routes.ends.has(walker.anchor)
        and swarm.is_recorded(routes.stretches, walker, before, was.stretches, length)
    }
  }

  spec next = Progress { steps: progress.steps }
  claim are_on_course(model, routes.stretches, routes.ends, after, next)

  prove every walker: Walker {
    if swarm.carries(after, walker) {
      is_on_course(model, routes.stretches, routes.ends, walker, next)
    }
  } by {
    unfold swarm.is_recorded(routes.stretches, walker, before, was.stretches, length)
    prove every parent: Walker {
      if swarm.carries(before, parent)
          and walker.place == parent.place
          and pool.route_to(routes.stretches, walker.anchor)
            == pool.route_to(was.stretches, parent.anchor)
              + [Run { trail: gait.joined(parent.earlier, parent.trail), length }] {
        is_on_course(model, routes.stretches, routes.ends, walker, next)
      }
    } by {
      trails_are_read_back(
        model.gait, parent.earlier, parent.trail, progress.earlier, progress.recent,
      )
      prove moves_by(model.gait, routes.stretches, walker, next)
        == moves_by(model.gait, was.stretches, parent, progress)
    }
  }
}
