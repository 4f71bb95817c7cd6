// Pieces of surveys that several modules' tests are built from.
import random { Rng }

// Returns the lines for a receiver's detections at these steps, inclusive.
pub fn heard_lines(name: Str, first: Int, last: Int) -> Text {
  List.filled_by(last - first + 1, at => "heard {first + at} {name}\n").join("")
}

// Returns a survey's map, of which about 15% is rock. The first few cells are always open, so that
// the animal can start at 0, 0.
pub fn scrub_map(width: Size, height: Size, edit rng: Rng, open_cells: Int = 1) -> Text {
  marks = List.filled_by(width * height, at => {
    if at >= open_cells and rng.chance(0.15) { "#" } else { "." }
  })

  "map\n{marks.chunks(width).map(row => row.join("")).join("\n")}"
}
