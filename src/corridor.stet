// Where the animal may have been, as a rectangle for each step.
import ./survey { Survey }
import ./terrain { Area }

pub type Corridor { pub windows: List<Area> }

// Has every place that the speed allows, given the start and the detections that can't be false.
// If one of those is too far from the last, the corridor jumps there.
pub fn Corridor.new(survey: Survey) -> Corridor {
  var window = survey.terrain.area_around(survey.start, 0.0), windows: List<Area> = [window]
  for step in 1..=survey.steps {
    window = survey.terrain.around(window, survey.speed)
    for index in survey.hearers_at(step) {
      if survey.receivers[index].noise > 0.0 { continue }
      in_range = survey.area_near(index)
      window = window.overlap(in_range) else in_range
    }

    windows.push(window)
  }

  for step in reverse 0..survey.steps {
    if windows[step].overlap(windows[step + 1].with_border(survey.speed)) is some(in_time) {
      windows[step] = in_time
    }
  }

  Corridor { windows }
}

// Returns an area that has every window, and every move from one.
pub fn Corridor.area(self, survey: Survey) -> Area {
  var all = @windows[0]
  for window in @windows { all = all.joined(window) }
  survey.terrain.around(all, survey.speed)
}
