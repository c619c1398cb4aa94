// The elements that a caller has chosen. A part takes a bit for each of the mesh's elements, and
// shares the mesh itself, so that every connection can hold a different one.
import bitset { BitSet }
import xxh
import ./atlas { Atlas }
import ./boxes { Bounds, extent_of, is_extent_of }
import ./choice { Choice }
import ./extract { is_in_file_order }
import ./mesh { ElementIndex, Mesh, count_different, room_for }

pub type Part {
  // These two are the whole mesh's. A part's elements and points keep their positions in it, and
  // boxes are judged by where it ends.
  pub readonly atlas: Frozen<Atlas>,
  pub readonly mesh_extent: Bounds?,
  pub readonly chosen: BitSet,
  pub readonly element_count: Size,
  // These two count just the points that the chosen elements use.
  pub readonly point_count: Size,
  pub readonly smallest_limit: Size,
  // A hash of `chosen`. Two different parts could share one.
  pub readonly elements_hash: u64,
}
  claim is_extent_of(@atlas.mesh.value, @mesh_extent)
  claim every i: Int {
    if @chosen.has(i) { 0 <= i < @atlas.mesh.elements.size }
  }
  claim @element_count == count_below(@chosen, @atlas.mesh.elements.size)
  claim is_smallest_limit(@atlas.mesh.value, @chosen, @smallest_limit)

spec fn count_below(chosen: BitSet, end: Int) -> Int {
  range_list(0, end).count(i => chosen.has(i))
}

proof fn one_more_is_counted(before: BitSet, after: BitSet, added: Size) {
  require after.has(added), every i in 0..added { after.has(i) == before.has(i) }
  claim count_below(after, added + 1) == count_below(before, added) + 1
}

// Every chosen element fits the limit, and some chosen element needs all of it.
spec fn is_smallest_limit(mesh: Mesh, chosen: BitSet, limit: Int) -> Bool {
  (every i, element in mesh.elements {
    if chosen.has(i) { room_for(mesh.corners, element) <= limit }
  })
    and (limit == 0 or any i, element in mesh.elements {
      chosen.has(i) and room_for(mesh.corners, element) == limit
    })
}

pub fn Part.whole(take atlas: Atlas) -> Part {
  claim identical(result.atlas.value, old atlas) and result.is_whole()

  extent = extent_of(atlas.mesh.value)
  gather(Frozen.of(atlas), extent, _ => true)
}

// What a caller gets for a choice. It's no part if a bound that just misses would cost an element.
pub type Selection = chosen(Frozen<Part>) | near_end

pub fn Part.select(self, choice: Choice) -> Selection {
  claim @selects(choice, result)

  if choice.loses_an_element(@mesh(), @mesh_extent) { return :near_end }
  :chosen(Frozen.of(@narrow(choice)))
}

pub spec fn Part.selects(self, choice: Choice, selection: Selection) -> Bool {
  (selection is :near_end) == choice.loses_an_element(@mesh(), @mesh_extent)
    and if selection is :chosen(part) { part.is_narrowed(self, choice) } else { true }
}

// Returns the part with those of this one's elements that the choice takes.
pub fn Part.narrow(self, choice: Choice) -> Part {
  claim result.is_narrowed(self, choice)

  mesh = @mesh()
  gather(@atlas, @mesh_extent, element => {
    @chosen.has(Int(element)) and choice.takes(mesh, @mesh_extent, element)
  })
}

pub spec fn Part.is_narrowed(self, from: Part, choice: Choice) -> Bool {
  identical(@atlas, from.atlas) and every i in 0..@mesh().elements.size {
    @chosen.has(i)
      == (from.chosen.has(i) and choice.takes(@mesh(), from.mesh_extent, ElementIndex(i)))
  }
}

inline fn gather(
  atlas: Frozen<Atlas>,
  mesh_extent: Bounds?,
  is_chosen: fn(ElementIndex) -> Bool,
) -> Part {
  proved require is_extent_of(atlas.mesh.value, mesh_extent)

  mesh = atlas.mesh.value
  var chosen = BitSet(), used = BitSet(), element_count = 0, smallest_limit = 0
  for i in 0..mesh.elements.size {
    invariant every other: Int {
      chosen.has(other) == (0 <= other < i and is_chosen(ElementIndex(other)))
    }

    invariant element_count == count_below(chosen, i)

    // The limit is exact for the elements that have been chosen so far.
    invariant is_smallest_limit(mesh, chosen, smallest_limit)

    if not is_chosen(ElementIndex(i)) { continue }
    spec before = chosen
    chosen.add(i)
    proof one_more_is_counted(before, chosen, i)
    element_count += 1
    points = mesh.points_of(ElementIndex(i))
    for point in points { used.add(Int(point)) }

    // Counting is skipped where it can't matter, which is for nearly every element.
    if points.size > smallest_limit {
      smallest_limit = max(smallest_limit, count_different(points))
    }
  }

  elements_hash = hash_of(chosen)
  Part {
    atlas,
    mesh_extent,
    chosen,
    element_count,
    point_count: used.count(),
    smallest_limit,
    elements_hash,
  }
}

fn hash_of(chosen: BitSet) -> u64 {
  var hash = xxh.Xxh64.new()
  for word in chosen.key() { hash.add(word.le_bytes()) }
  hash.digest()
}

pub fn Part.mesh(self) -> read Mesh { @atlas.mesh.value }

pub fn Part.is_whole(self) -> Bool {
  claim result == every i in 0..@mesh().elements.size { @chosen.has(i) }

  @element_count == @mesh().elements.size
}

pub fn Part.is_empty(self) -> Bool {
  claim result == every i in 0..@mesh().elements.size { not @chosen.has(i) }

  @element_count == 0
}

pub fn Part.has_same_elements(self, other: Part) -> Bool {
  @chosen.has_all(other.chosen) and other.chosen.has_all(@chosen)
}

// Whether a caller with this limit has room for each of the part's elements by itself.
pub spec fn Part.fits(self, limit: Int) -> Bool {
  mesh = @atlas.mesh.value
  every i, element in mesh.elements {
    if @chosen.has(i) { room_for(mesh.corners, element) <= limit }
  }
}

// The order has each of the part's elements exactly once, and no other.
pub spec fn Part.is_listed_by(self, order: [ElementIndex]) -> Bool {
  order.size == @element_count
    and order.all_distinct(element => element)
    and every element: ElementIndex { order.has(element) == @chosen.has(Int(element)) }
}

// The chosen elements, in the order of their lines in the mesh's file.
pub fn Part.list_elements(self) -> List<ElementIndex> {
  claim @is_listed_by(result) and is_in_file_order(@mesh(), result)
  claim never panics
  claim terminates

  var order = List<ElementIndex>()
  order.reserve(@element_count)
  for i in 0..@mesh().elements.size {
    invariant order.size == count_below(@chosen, i) and is_in_file_order(@mesh(), order)
    invariant every element: ElementIndex {
      order.has(element) == (Int(element) < i and @chosen.has(Int(element)))
    }

    if @chosen.has(i) { order.push(ElementIndex(i)) }
  }

  order
}
