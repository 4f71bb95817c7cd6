import ./plain

// The third range only just reaches the cells that are a knight's move away.
test "on a single cell, the three forms of the rule agree, even at the edge of the range" {
  range = each(1e-300, 1.0, 2.236068, 5.0, 7.3, max_exact_range, 1.7e308)
  receiver = Receiver { name: "a", place: Place { x: 1, y: 2 }, range }
  for cell in plain.cells(10, 10) {
    heard = chance_heard_at(receiver, cell)
    expect is_in_range(receiver, cell) == (heard > 0.0)
    expect is_near(Earshot(receiver).chance(cell, cell), heard)
    if range <= max_exact_range {
      expect is_near(Factor(receiver, true).at(cell), heard)
      expect is_near(Factor(receiver, false).at(cell), 1.0 - heard)
    }
  }
}

test "a correction turns the chance of silence into that of a report, over the noise" {
  (heard, noise) = (each(0.0, 1e-8, 0.5, best_chance), each(1e-9, 0.1, 1.0))
  expected = (heard + (1.0 - heard) * noise) / noise / (1.0 - heard)
  expect is_near(F32(correction(heard, noise)), expected)
  expect is_near(quick_correction(F32(heard), F32(1.0 / noise)), expected)
  expect is_near(F32(correction(heard, 0.0) * (1.0 - heard)), heard)
}

fn is_near(found: F32, exact: F64) -> Bool { (F64(found) - exact).abs() <= 1e-5 * exact }

test "a patch is heard about as often as its cells are, and at all if any of them is" {
  (range, x, y) = (each(0.5, 3.0, 12.0, 40.0), each(u16(0), 9, 20, 23), each(u16(2), 14, 21))
  receiver = Receiver { name: "a", place: Place { x, y }, range }
  cells = plain.cells(24, 24).filter(cell => cell.x >= 16 and cell.y >= 16)
  exact = cells.sum(cell => chance_heard_at(receiver, cell))
  found = 64.0 * F64(Earshot(receiver).chance(Place { x: 16, y: 16 }, Place { x: 23, y: 23 }))
  expect exact / 3.0 <= found <= exact * 3.0
}
