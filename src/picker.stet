// Lists the indexes that pass a test, without a branch for each.
import masks

// Has the positions of each byte's set bits, and then zeros.
const set_bits = List.filled_by(256, byte => {
  var positions = [u8(0); 8], count = 0
  for bit in 0..8 {
    if ((byte >> bit) & 1) == 1 {
      positions[count] = u8(bit)
      count += 1
    }
  }

  positions
})

// Writes the indexes below `size` that pass at the front of `picked`, and returns how many there
// are.
pub inline fn pick(size: Size, edit picked: [u32], passes: fn(Int) -> Bool) -> Size {
  require size <= picked.size, size < 1 << 32

  var count: Size = 0
  for row in 0..size / 16 {
    mask = masks.bitmask_x16(lane => passes(row * 16 + lane))
    count += list_bits(mask, u32(row * 16), edit picked[count..count + 16])
  }

  for at in size / 16 * 16..size {
    picked[count] = u32(at)
    count += Int(passes(at))
  }

  count
}

// Does the same for the 16 indexes from `first`, which is a multiple of 16, given a bit for each.
pub inline fn list_bits(mask: u16, first: u32, edit indexes: [u32]) -> Size {
  require indexes.size == 16

  low = list_byte(u8.wrap(mask), first, edit indexes[..8])
  low + list_byte(u8(mask >> 8), first | 8, edit indexes[low..low + 8])
}

inline fn list_byte(mask: u8, first: u32, edit indexes: [u32]) -> Size {
  require indexes.size == 8

  var row = [u32(0); 8]
  for lane in 0..8 { row[lane] = first | u32(set_bits[mask][lane]) }
  for lane in 0..8 { indexes[lane] = row[lane] }
  mask.count_ones()
}
