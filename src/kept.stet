// The points that a caller is keeping for later, with the one that's needed last on top.

// A point that's kept from its use at `corner` until the step `next_use`.
pub data Kept { corner: u32, next_use: u32 }

pub type KeptPoints { heap: Heap<Kept> = Heap() }
  claim is_heap(@heap.items(), is_needed_later)
  claim every entry: Kept { @heap.items().count_of(entry) <= 1 }

fn is_needed_later(a: Kept, b: Kept) -> Bool { a.next_use > b.next_use }

pub spec fn KeptPoints.has(self, entry: Kept) -> Bool { @heap.items().count_of(entry) > 0 }

pub fn KeptPoints.new() -> KeptPoints {
  claim every entry: Kept { not result.has(entry) }

  KeptPoints {}
}

pub fn KeptPoints.size(self) -> Size { @heap.size }

pub fn KeptPoints.add(edit self, entry: Kept) {
  proved require not @has(entry)
  claim every other: Kept { @has(other) == (other == entry or (old self).has(other)) }
  claim never panics
  claim terminates

  @heap.push(entry, is_needed_later)
}

pub fn KeptPoints.pop_farthest(edit self) -> Kept? {
  claim every other: Kept { @has(other) == (result != other and (old self).has(other)) }
  claim if result is some(entry) { (old self).has(entry) }
  claim every other: Kept {
    if (old self).has(other) { result is some(entry) and other.next_use <= entry.next_use }
  }

  claim never panics
  claim terminates

  @heap.pop(is_needed_later)
}

// Removes the entries whose next use is this step or an earlier one.
pub fn KeptPoints.remove_stale(edit self, step: Int) {
  claim every entry: Kept {
    @has(entry) == (entry.next_use > step and (old self).has(entry))
  }

  claim never panics
  claim terminates

  @heap.retain(entry => entry.next_use > step, is_needed_later)
}
