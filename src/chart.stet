// Draws where the animal probably spent its time. Unlike the table, this shows it when routes took
// different ways around something.
import ./ancestry { Sighting }
import ./survey { Survey }
import ./terrain { Place, Terrain }

const legend =
  "S start  R receiver  # impassable  @ half of the time  + the next 30%  : the next 15%"

// Has the number of steps that the animal is expected to have spent in each cell, row by row.
pub type Chart { time_spent: List<F64> }

pub fn Chart.new(ground: Terrain) -> Chart {
  Chart { time_spent: List.filled(ground.width * ground.height, 0.0) }
}

// Adds one step's sightings.
pub fn Chart.add(edit self, ground: Terrain, sightings: [Sighting]) {
  for sighting in sightings {
    @time_spent[ground.index_of(sighting.place)] += sighting.chance
  }
}

pub fn Chart.draw(self, survey: Survey) -> Text {
  ground = survey.terrain
  var marks = shade(@time_spent)
  for receiver in survey.receivers { marks[ground.index_of(receiver.place)] = 'R' }
  marks[ground.index_of(survey.start)] = 'S'

  var picture = ""
  for y in 0..ground.height {
    for x in 0..ground.width {
      place = Place { x: u16(x), y: u16(y) }
      mark = marks[ground.index_of(place)]
      picture.push_char(if mark == '.' and not ground.is_open(place) { '#' } else { mark })
    }

    picture.push('\n')
  }

  "{picture}{legend}\n"
}

// Marks the cells from the most visited down, by how much of the time is in those before each.
fn shade(time_spent: [F64]) -> List<Char> {
  var visited = List<Int>()
  for cell, time in time_spent {
    if time > 0.0 { visited.push(cell) }
  }

  visited.sort_by(cell => -time_spent[cell])
  total = time_spent.sum()
  var marks = List<Char>.filled(time_spent.size, '.'), covered = 0.0
  for cell in visited {
    share = covered / total
    if share >= 0.95 { break }
    marks[cell] = if share < 0.5 { '@' } else if share < 0.8 { '+' } else { ':' }
    covered += time_spent[cell]
  }

  marks
}

expect shade([3.0, 0.0, 30.0, 16.0, 25.0, 12.0, 14.0]) == ['.', '.', '@', '+', '@', ':', '+']
