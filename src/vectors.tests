test "the quick power of two is as good as an F32" {
  for at in 0..12_000 {
    exponent = F32(at) / -97.0
    expect (F64(power_of_two(exponent)) / F64(exponent).exp2() - 1.0).abs() < 3e-7
  }

  expect power_of_two(each(-127.0, -1e9, -F32.infinity())) == 0.0
}

test "a row's highest item can be in any lane" {
  var row = [F32(-3); lanes]
  row[each(0..lanes)] = -2.0
  expect highest(row) == -2.0
}
