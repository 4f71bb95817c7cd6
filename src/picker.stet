// Lists the indexes that pass a test, without a branch for each.
import masks
import ./vectors { lanes }

// Has the positions of each byte's set bits, and then zeros.
const set_bits = List.filled_by(256, byte => {
  var positions = [u8(0); 8], count = 0
  for bit in 0..8 {
    if ((byte >> bit) & 1) == 1 {
      positions[count] = u8(bit)
      count += 1
    }
  }

  positions
})

// Whether a list has just the indexes in `from..to` that pass, in order.
pub spec fn is_listing(listed: [u32], from: Int, to: Int, passes: fn(Int) -> Bool) -> Bool {
  is_rising(listed)
    and (every at in listed { from <= at < to and passes(at) })
    and (every at in from..to {
      if passes(at) {
        any each in listed { each == at }
      }
    })
}

pub spec fn is_rising(listed: [u32]) -> Bool {
  every j in 0..listed.size {
    every i in 0..j { listed[i] < listed[j] }
  }
}

// Writes the indexes below `size` that pass at the front of `picked`, and returns how many there
// are.
pub inline fn pick(size: Size, edit picked: [u32], passes: fn(Int) -> Bool) -> Size {
  require size <= picked.size, size < 1 << 32
  claim result <= size and is_listing(picked[..result], 0, size, passes)

  var count: Size = 0
  for row in 0..size / lanes {
    invariant count <= row * lanes and is_listing(picked[..count], 0, row * lanes, passes)

    mask = masks.bitmask_x16(lane => passes(row * lanes + lane))
    spec (before, start) = (picked[..count], count)
    count += list_bits(mask, u32(row * lanes), edit picked[count..count + lanes])
    prove is_listing(picked[start..count], row * lanes, row * lanes + lanes, passes)
    prove picked[..count] == before + picked[start..count]
    proof lists_join(before, picked[start..count])
  }

  for at in size / lanes * lanes..size {
    invariant count <= at and is_listing(picked[..count], 0, at, passes)

    spec (before, start) = (picked[..count], count)
    picked[count] = u32(at)
    count += Int(passes(at))
    prove picked[..count] == before + picked[start..count]
    proof lists_join(before, picked[start..count])
  }

  count
}

// Does the same for the row of indexes from `first`, which is a multiple of `lanes`, given a bit
// for each.
pub inline fn list_bits(mask: u16, first: u32, edit indexes: [u32]) -> Size {
  require indexes.size == lanes
  proved require first % lanes == 0
  claim result <= lanes
  claim is_listing(indexes[..result], first, first + lanes, at => has_bit(mask, at - first))

  low = list_byte(u8.wrap(mask), first, edit indexes[..8])
  spec lower = indexes[..low]
  high = list_byte(u8(mask >> 8), first | 8, edit indexes[low..low + 8])
  prove (first | 8) == first + 8
  prove every bit in 0..8 { has_bit(u8(mask >> 8), bit) == has_bit(mask, bit + 8) }
  prove indexes[..low + high] == lower + indexes[low..low + high]
  proof lists_join(lower, indexes[low..low + high])
  low + high
}

inline fn list_byte(mask: u8, first: u32, edit indexes: [u32]) -> Size {
  require indexes.size == 8
  proved require first % 8 == 0
  claim result <= 8
  claim is_listing(indexes[..result], first, first + 8, at => has_bit(mask, at - first))

  prove has_right_bits
  prove lists_bits(set_bits[mask], mask)
  prove every bit: u8 {
    if bit < 8 { (first | u32(bit)) == first + bit }
  }

  var row = [u32(0); 8]
  for lane in 0..8 { row[lane] = first | u32(set_bits[mask][lane]) }
  for lane in 0..8 { indexes[lane] = row[lane] }
  prove every lane in 0..mask.count_ones() { indexes[lane] == first + set_bits[mask][lane] }
  mask.count_ones()
}

pub proof fn lists_join(a: [u32], b: [u32]) {
  require is_rising(a),
    is_rising(b),
    every x in a {
      every y in b { x < y }
    }

  claim is_rising(a + b)
  claim every x in a + b { a.has(x) or b.has(x) }
  claim every x in a { (a + b).has(x) }
  claim every x in b { (a + b).has(x) }
}

// The build checks the table, and the proofs rely on its answer.
const has_right_bits: Bool = are_set_bits(set_bits)

fn are_set_bits(table: [[u8; 8]]) -> Bool {
  claim if result {
    table.size == 256 and every mask: u8 { lists_bits(table[mask], mask) }
  }

  table.size == 256 and every mask in 0..256 { lists_bits(table[mask], u8(mask)) }
}

fn lists_bits(positions: [u8; 8], mask: u8) -> Bool {
  count = mask.count_ones()
  (every j in 0..count {
    every i in 0..j { positions[i] < positions[j] }
  })
    and (every i in 0..count { positions[i] < 8 and ((mask >> positions[i]) & 1) == 1 })
    and (every bit in 0..8 {
      ((mask >> bit) & 1) == 0 or any i in 0..count { positions[i] == bit }
    })
}
