// A slow model of how few points can be sent, for a small shape in the order that it's listed.
import ./shapes { Shape }

// Tries every way of keeping and dropping points. A set of points is a number's bits.
pub fn fewest_sends(shape: Shape, limit: Int) -> Int {
  var cost_by_held = Map.of_pairs([(u32(0), 0)])
  for corners in shape {
    var needed: u32 = 0, next = Map<u32, Int>()
    for point in corners { needed |= u32(1) << point }
    for held, cost in cost_by_held {
      new_cost = cost + Int((needed & ~held).count_ones())
      spare = held & ~needed
      var subset = spare
      loop {
        after = subset | needed
        if after.count_ones() <= limit {
          edit best = next.get_or_insert(after, new_cost)
          best = min(best, new_cost)
        }

        if subset == 0 { break }
        subset = (subset - 1) & spare
      }
    }

    cost_by_held = next
  }

  cost_by_held.values().min() else panic("every element fits")
}
