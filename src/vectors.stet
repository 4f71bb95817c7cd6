// Arithmetic in forms that compile to vector instructions.
import cpu/simd512

// Vector code works on a *row* of this many items at a time. It's not a setting to tune, since
// `highest` and the masks, which are u16s with a bit for each lane, are written for it.
pub const lanes = 16

// Unlike `max`, this makes no promise about NaN, and so takes one instruction.
pub inline fn higher(a: F32, b: F32) -> F32 {
  if a > b { a } else { b }
}

// Returns a row's highest item, by folding it in half.
pub inline fn highest(row: [F32; lanes]) -> F32 {
  var half = [F32(0); 8], quarter = [F32(0); 4]
  for lane in 0..8 { half[lane] = higher(row[lane], row[lane + 8]) }
  for lane in 0..4 { quarter[lane] = higher(half[lane], half[lane + 4]) }
  higher(higher(quarter[0], quarter[2]), higher(quarter[1], quarter[3]))
}

// Sets every item of these rows.
pub simd fn fill_rows(rows: [u32], value: F32, edit values: [F32]) {
  simd512.enable()
  for at in rows {
    edit row = values.chunk(at, lanes)
    for lane in 0..lanes { row[lane] = value }
  }
}

// Is `exp2` for a number that isn't positive, to within 3 parts in 10 million, in a form that's
// vectorized. It gives 0 for what's too small for an F32, and is finite for any finite number.
pub inline fn power_of_two(exponent: F32) -> F32 {
  bounded = higher(exponent, -127.0)
  whole = bounded.round_half_even()
  x = bounded - whole
  fraction = x
    .mul_add(1.3266971e-3, 9.6754597e-3)
    .mul_add(x, 5.5507425e-2)
    .mul_add(x, 0.24022122)
    .mul_add(x, 0.69314694)
    .mul_add(x, 1.0)
  fraction * F32.from_bits(u32((whole + 127.0).to_int_clamped(0, 127)) << 23)
}

// Returns the base 2 logarithm of a number in units of 2^unit, to within 3 millionths. It's much
// quicker than `log2`.
pub inline fn log_of(number: F32, unit: F32 = 0.0) -> F32 {
  bits = number.bits()
  x = F32.from_bits((bits & 0x7f_ffff) | 0x3f80_0000) - 1.0
  x
    .mul_add(-0.025792337, 0.12147292)
    .mul_add(x, -0.27734162)
    .mul_add(x, 0.45715811)
    .mul_add(x, -0.71803359)
    .mul_add(x, 1.4425348)
    .mul_add(x, F32(i32(bits >> 23) - 127) + unit)
}
