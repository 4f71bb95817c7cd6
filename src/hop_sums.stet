// Adds up chances over the hops from a strip, which is most of a sweep's work.
//
// Chances are kept as base 2 logarithms, since that of a long trip is too small for a float.
import masks
import ./hops { Fan }
import ./vectors { higher, lanes, log_of, power_of_two }

// Stands for the logarithm of 0. It's finite so that it can be subtracted from itself.
pub const no_chance: F32 = -1e30

// It's much quicker to add up plain numbers, so each value also has a *copy* that's one. The
// highest value's is 2^log_copy_scale, and those that would be nearly too small for an F32 are 0.
// Those only matter to a sum of copies that's below `least_sum`.
const log_copy_scale: F32 = 110.0
const least_log_copy: F32 = -105.0
const least_sum: F32 = 1e-25

// Returns the copy of a value that's this far above the highest.
pub inline fn copy_of(above_top: F32) -> F32 {
  root = power_of_two(0.5 * above_top) * (0.5 * log_copy_scale).exp2()
  if above_top + log_copy_scale > least_log_copy { root * root } else { 0.0 }
}

// For each of a fan's patches, returns the mean of the values where its hops lead, by their
// chances, less `top`. `values` has an item for each of the lattice's numbers, `top` is the highest
// of them, and `copies` has their copies.
pub inline fn mean_after(fan: Fan, values: [F32], top: F32, copies: [F32]) -> [F32; lanes] {
  var sums = [F32(0); lanes], units = [-log_copy_scale; lanes]
  fan.each_hop(copies, (weights, there) => {
    for lane in 0..lanes { sums[lane] = weights[lane].mul_add(there[lane], sums[lane]) }
  })

  // The copies have lost too much, so add up the values themselves, in a unit for each patch.
  if (masks.bitmask_x16(lane => sums[lane] < least_sum) & fan.has_hops) != 0 {
    var tops = [no_chance; lanes]
    fan.each_hop(values, (weights, there) => {
      for lane in 0..lanes {
        tops[lane] = higher(if weights[lane] > 0.0 { there[lane] } else { no_chance }, tops[lane])
      }
    })

    for lane in 0..lanes { (sums[lane], units[lane]) = (0.0, tops[lane] - top) }
    fan.each_hop(values, (weights, there) => {
      for lane in 0..lanes {
        sums[lane] = weights[lane].mul_add(power_of_two(there[lane] - tops[lane]), sums[lane])
      }
    })
  }

  for lane in 0..lanes {
    mean = log_of(sums[lane], units[lane]) - fan.log_totals[lane]
    sums[lane] = if sums[lane] > 0.0 { mean } else { no_chance }
  }

  sums
}
