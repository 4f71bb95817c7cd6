test "it picks what a plain filter does" (bits: [u64; 2], size: u8) {
  indexes = List.filled_by(Int(size) % 129, at => u32(at))
  passes = indexes.map(at => ((bits[at / 64] >> (at % 64)) & 1) == 1)
  var picked = List.filled(indexes.size, u32(0))
  count = pick(indexes.size, edit picked, at => passes[at])
  expect picked[..count] == indexes.filter(at => passes[at])
}
