// Splits the guesses of a batch of parents into bundles, each of which moves as one particle.
//
// A parent's last bundle also carries the guesses that are left over, and a parent with less than a
// bundle still has one.
part proofs/brood

import masks
import cpu/simd512
import ./batch { Batch, Count, capacity, room }
import ./vectors { lanes }

// An F32 can divide this many guesses exactly.
const max_exact = 1 << 20

// A row of bundles also reads the source after it, to see whose last bundles they are.
const lookahead = lanes + 1

// One shuffle can fill a row from this many parents.
const window_size = 2 * lanes

// Parents are taken four at a time, by a key that has three bits for each one's count of bundles.
// This count stands for any that's as high.
const many: u32 = 7

// For each key, has which of the four parents each bundle comes from, and then how many bundles
// there are. That's `too_many` if they don't fit.
const too_many: u8 = 255

// The build checks the table against this type, which is all that the proofs know of it.
type Litters = List<[u8; lanes]>
  where it.size == 1 << 12 and every key, litter in it { is_litter(litter, key) }

const litters: Litters = List.filled_by(1 << 12, key => {
  counts = [0, 3, 6, 9].map(shift => (key >> shift) & 7)
  sources = [0, 1, 2, 3].flat_map(parent => List.filled(counts[parent], u8(parent)))
  var litter = [too_many; lanes]
  if sources.size < lanes and not counts.has(Int(many)) {
    litter[..sources.size].copy_from(sources)
    litter[lanes - 1] = u8(sources.size)
  }

  litter
})

// There are `size` bundles, and `sources` has each one's parent. For each parent, `counts` has its
// number of bundles, and `lasts` has the guesses in the last. Bundles of 1 need neither.
pub type Brood {
  counts: [u32; room] = [0; room],
  lasts: [u32; room] = [0; room],
  sources: List<u16> = [],
  pub readonly size: Size = 0,
  pub readonly bundle: u32 = 1,
}

pub fn Brood.new() -> Brood { Brood {} }

pub spec fn bundle_count(guesses: Int, bundle: Int) -> Int {
  claim result >= 0

  if guesses <= 0 or bundle <= 0 { 0 } else { max(guesses / bundle, 1) }
}

pub spec fn bundles_of(parents: Batch, bundle: Int) -> Int {
  parents.multiplicities[..parents.size].sum(guesses => bundle_count(guesses, bundle))
}

// Whether there are `count` bundles of these guesses, which leaves `last` for the last one.
spec fn is_divided(guesses: Int, bundle: Int, count: Int, last: Int) -> Bool {
  count == bundle_count(guesses, bundle)
    and (guesses == 0 or (count - 1) * bundle + last == guesses)
}

// Returns how many bundles of this size the parents have.
pub simd fn Brood.count(edit self, parents: Batch, bundle: u32) -> Size {
  require bundle >= 1
  claim result == bundles_of(parents, bundle)
  claim every at in 0..parents.size {
    is_divided(parents.multiplicities[at], bundle, @counts[at], @lasts[at])
  }

  simd512.enable()

  fraction = 1.0 / F32(bundle)
  var total: u32 = 0, all_bits: u32 = 0
  for at, guesses in parents.multiplicities[..parents.size] {
    invariant if all_bits <= max_exact {
      total == parents.multiplicities[..at].sum(each => bundle_count(each, bundle))
        and every i in 0..at {
          is_divided(parents.multiplicities[i], bundle, @counts[i], @lasts[i])
        }
    }

    count = max(quotient(guesses, bundle, fraction), min(guesses, 1))
    @counts[at] = count
    @lasts[at] = guesses -% (count -% 1) *% bundle  // This only wraps around for the dead.
    total += count
    all_bits |= guesses
  }

  if all_bits <= max_exact { return total }

  // Some multiplicity is too large for that, so start again.
  var exact_total: Size = 0
  for at, guesses in parents.multiplicities[..parents.size] {
    invariant exact_total == parents.multiplicities[..at].sum(each => bundle_count(each, bundle))

    @counts[at] = max(guesses / bundle, min(guesses, 1))
    @lasts[at] = guesses - (max(@counts[at], 1) - 1) * bundle
    exact_total += @counts[at]
  }

  exact_total
}

// Vectors can't divide whole numbers. The half keeps a rounding error from changing the answer.
inline fn quotient(guesses: u32, bundle: u32, fraction: F32) -> u32 {
  proved require bundle >= 1, identical(fraction, 1.0 / F32(bundle))
  claim if guesses <= max_exact { result == guesses / bundle }

  rough = (F32(guesses) + 0.5) * fraction

  whole = u32(rough.to_int_clamped(0, max_exact))
  prove if guesses <= max_exact { F64(whole) * F64(bundle) < F64(guesses) + 0.99 }
  prove if guesses <= max_exact { F64(whole + 1) * F64(bundle) > F64(guesses) + 0.01 }
  proof products_compare(whole, bundle, guesses)
  proof products_compare(whole + 1, bundle, guesses)
  whole
}

// Whether the bundles are in the order of their parents, each of which is alive, and have all of
// those parents' guesses.
pub spec fn Brood.is_split_from(self, parents: Batch) -> Bool {
  @size + lookahead <= @sources.size
    and (every j in 0..@size + lookahead {
      every i in 0..j { @sources[i] <= @sources[j] }
    })
    and (every at in 0..@size { parents.is_alive(@sources[at]) })
    and @guesses_before(@size) == parents.guess_count()
}

// Returns the guesses in a bundle.
spec fn Brood.guesses_in(self, at: Int) -> Int {
  source = @sources.get(at) else 0
  if @bundle <= 1 {
    1
  } else if @sources.get(at + 1) == source {
    Int(@bundle)
  } else {
    Int(@lasts.get(source) else 0)
  }
}

pub spec fn Brood.guesses_before(self, end: Int) -> Int {
  claim if @bundle <= 1 and end >= 0 { result == end }

  if end <= 0 { 0 } else { @guesses_before(end - 1) + @guesses_in(end - 1) }
}

// The parents have at most `most` bundles.
pub fn Brood.split(edit self, parents: Batch, bundle: u32, most: Size) {
  require bundle >= 1
  claim @bundle == bundle and @size == bundles_of(parents, bundle) and @is_split_from(parents)

  @bundle = bundle
  @sources.grow_to(most + lookahead, 0)
  if bundle == 1 {
    @size = list_sources(parents.multiplicities[..parents.size], edit @sources)
  } else {
    _ = @count(parents, bundle)
    @size = list_sources(@counts[..parents.size], edit @sources)
  }

  @sources[@size..@size + lookahead].fill(u16(parents.size))
  spec counts = if bundle == 1 {
    parents.multiplicities[..parents.size]
  } else {
    @counts[..parents.size]
  }

  proof guesses_are_shared(self, parents, counts, parents.size)
  proof sources_rise(self, parents, counts)
}

// Lists each parent as many times as its count, and returns the list's size.
simd fn list_sources(counts: [u32], edit sources: [u16]) -> Size {
  require counts.size <= capacity
  claim are_sources(sources, result, counts, counts.size)

  simd512.enable()
  var bytes = [u8(0); capacity], keys = [u32(0); capacity / 4]
  for at, count in counts { bytes[at] = u8(min(count, many)) }
  for four in 0..capacity / 4 { keys[four] = key_at(bytes, four * 4) }

  var size: Size = 0, first = [u16(0); lanes]
  for four, key in keys[..counts.size.ceil_div(4)] {
    invariant are_sources(sources, size, counts, min(four * 4, counts.size))
    invariant every lane in 0..lanes { first[lane] == four * 4 }

    count = litters[key][lanes - 1]
    if count != too_many {
      var row = [u16(0); lanes]
      edit next = sources[size..size + lanes]
      for lane in 0..lanes { row[lane] = first[lane] | u16(litters[key][lane]) }
      for lane in 0..lanes { next[lane] = row[lane] }
      proof litter_is_right(counts, four * 4, key)
      prove every lane in 0..count {
        litters[key][lane] < 4 and row[lane] == four * 4 + litters[key][lane]
      }

      prove every at in size..size + count { sources[at] == four * 4 + litters[key][at - size] }
      size += count
    } else {
      for parent in four * 4..min(four * 4 + 4, counts.size) {
        invariant are_sources(sources, size, counts, parent)

        sources[size..size + lanes].fill(u16(parent))
        if counts[parent] > lanes { sources[size..size + counts[parent]].fill(u16(parent)) }
        size += counts[parent]
      }
    }

    for lane in 0..lanes { first[lane] +%= 4 }
  }

  size
}

// Closes the gaps between four bytes of three bits each.
inline fn key_at(bytes: [u8], at: Size) -> u32 {
  require at + 4 <= bytes.size
  proved require bytes[at] < 8, bytes[at + 1] < 8, bytes[at + 2] < 8, bytes[at + 3] < 8
  claim result == bytes[at] + 8 * bytes[at + 1] + 64 * bytes[at + 2] + 512 * bytes[at + 3]

  word = bytes.load_le32(at)
  pairs = (word | (word >> 5)) & 0x3f_003f
  (pairs | (pairs >> 10)) & 0xfff
}

fn is_litter(litter: [u8; lanes], key: Size) -> Bool {
  (a, b, c, d) = (key % 8, key / 8 % 8, key / 64 % 8, key / 512 % 8)
  size = litter[lanes - 1]
  size == too_many
    or (max(max(a, b), max(c, d)) < many
      and size == a + b + c + d
      and size < lanes
      and every at in 0..size {
        litter[at] == Int(at >= a) + Int(at >= a + b) + Int(at >= a + b + c)
      })
}

pub spec fn Brood.parent_of(self, bundle: Int) -> Int { @sources.get(bundle) else 0 }

// Whether the particle at `at` is one of the bundles, with its parent's weight, route and place.
pub spec fn Brood.is_hatched(
  self,
  parents: Batch,
  bundle: Int,
  young: Batch,
  origins: [u32; room],
  at: Int,
) -> Bool {
  require 0 <= at < room

  parent = @parent_of(bundle)
  parents.is_alive(parent)
    and young.multiplicities[at] == @guesses_in(bundle)
    and identical(young.weights[at], parents.weights[parent])
    and identical(young.log_promises[at], parents.log_promises[parent])
    and origins[at] == parents.places[parent].packed()
    and young.trails[at] == parents.trails[parent]
    and young.earlier[at] == parents.earlier[parent]
    and young.anchors[at] == parents.anchors[parent]
}

// Whether two batches have the same particle at `at`.
pub spec fn is_same(
  a: Batch,
  a_origins: [u32; room],
  b: Batch,
  b_origins: [u32; room],
  at: Int,
) -> Bool {
  require 0 <= at < room

  a.multiplicities[at] == b.multiplicities[at]
    and identical(a.weights[at], b.weights[at])
    and identical(a.log_promises[at], b.log_promises[at])
    and a_origins[at] == b_origins[at]
    and a.walker(at) == b.walker(at)
}

// Adds `count` bundles to a batch, from the `first` on. Each has its parent's weight, promise and
// route, and its parent's place is packed in `origins`.
pub simd fn Brood.hatch(
  self,
  parents: Batch,
  first: Size,
  count: Count,
  edit young: Batch,
  edit origins: [u32; room],
) {
  require young.size + count <= capacity
  proved require @is_split_from(parents), first + count <= @size
  claim young.size == old young.size + count
  claim young.guess_count()
    == (old young).guess_count() + @guesses_before(first + count) - @guesses_before(first)
  claim every at in 0..old young.size { is_same(young, origins, old young, old origins, at) }
  claim every at in old young.size..young.size {
    @is_hatched(parents, first + at - old young.size, young, origins, at)
  }

  simd512.enable()
  sources = @sources[first..first + count + lookahead]
  (start, end) = (young.size, young.size + count)
  var at = start
  while at < end {
    invariant every i in 0..start { is_same(young, origins, old young, old origins, i) }
    invariant every i in start..min(at, end) {
      @is_hatched(parents, first + i - start, young, origins, i)
    }

    row = sources[at - start..at - start + lookahead]
    eldest: Count = row[0]
    var picks = [u32(0); lanes], places = [u32(0); window_size], guesses = [u32(1); lanes]
    for lane in 0..lanes { picks[lane] = u32(row[lane]) -% u32(eldest) }
    for lane in 0..window_size { places[lane] = parents.places[eldest + lane].packed() }
    (window_end, row_end) = (eldest + window_size, at + lanes)
    shuffle(places, picks, edit origins[at..row_end])
    shuffle(parents.weights[eldest..window_end], picks, edit young.weights[at..row_end])
    shuffle(parents.log_promises[eldest..window_end], picks, edit young.log_promises[at..row_end])
    shuffle(parents.trails[eldest..window_end], picks, edit young.trails[at..row_end])
    shuffle(parents.earlier[eldest..window_end], picks, edit young.earlier[at..row_end])
    shuffle(parents.anchors[eldest..window_end], picks, edit young.anchors[at..row_end])
    if @bundle > 1 {
      shuffle(@lasts[eldest..window_end], picks, edit guesses)
      for lane in 0..lanes {
        guesses[lane] = if u32(row[lane + 1]) == u32(row[lane]) { @bundle } else { guesses[lane] }
      }
    }

    for lane in 0..lanes { young.multiplicities[at + lane] = guesses[lane] }

    prove every lane in 0..lanes {
      row[lane] >= eldest and picks[lane] == row[lane] - eldest and row[lane] <= row[lanes - 1]
    }

    // A bundle whose parent was beyond the window is done again in the next row.
    if Int(row[lanes - 1]) - eldest < window_size {
      at = at / lanes * lanes + lanes
    } else {
      at += masks.bitmask_x16(lane => picks[lane] >= window_size).trailing_zeros()
    }
  }

  proof guesses_add_up(self, young.multiplicities[..end], start, first, count)
  young.size = end
  young.exponent = parents.exponent
}

// Fills each lane of a row from the window. A lane that's beyond the window gets some other item.
inline fn shuffle<T: Plain>(window: [T], picks: [u32; lanes], edit row: [T]) {
  require window.size == window_size, row.size == lanes
  claim every lane in 0..lanes {
    if picks[lane] < window_size { identical(row[lane], window[picks[lane]]) }
  }

  var held = [window[0]; window_size], picked = [window[0]; lanes]
  for lane in 0..window_size { held[lane] = window[lane] }
  for lane in 0..lanes { picked[lane] = held[picks[lane] % window_size] }
  for lane in 0..lanes { row[lane] = picked[lane] }
}
