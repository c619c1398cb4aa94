// The whole stream for one part and one limit, worked out before any of it is sent.
import bitset { BitSet }
import xxh
import ./atlas { Atlas }
import ./extract { Extract }
import ./mesh { ElementIndex, Mesh }
import ./parts { Part }
import ./releases { Releases }
import ./route { file_order, has_each_once }
import ./schedule { Schedule }
import ./walk

// The same mesh, elements and limit always give the same plan, so a resume can work it out again.
pub type Plan {
  pub readonly mesh: Frozen<Mesh>,
  pub readonly part: Frozen<Part>,
  pub readonly id: u64,
  pub readonly limit: Size,
  pub readonly order: List<ElementIndex>,
  pub readonly repeats: Size,
  // The corners of the whole mesh whose points are released after their elements.
  pub readonly released: BitSet,
}
  claim identical(@mesh, @part.atlas.mesh) and @part.is_listed_by(@order)
  claim @schedule().keeps_the_rules(@limit)

pub spec fn Plan.schedule(self) -> Schedule { Schedule.of(@mesh.value, @order, @released) }

pub spec fn Plan.is_for(self, part: Part, limit: Int) -> Bool {
  @limit == limit and every i: Int { @part.chosen.has(i) == part.chosen.has(i) }
}

pub fn Plan.new(part: Frozen<Part>, limit: Size) -> Plan {
  require limit >= part.smallest_limit
  claim identical(result.part, part) and result.limit == limit
  claim never panics
  claim terminates

  if part.is_whole() {
    Course { order, releases: chosen } = best_course(part.atlas.value, limit)
    return assemble(part, limit, order, chosen, pack(chosen.by_corner, corner => corner))
  }

  // The copy takes about ten times the memory of a plan, so the plan doesn't keep it.
  extract = Extract(part.mesh(), part.file_order())
  course = best_course(extract.atlas, limit)
  released = pack(course.releases.by_corner, corner => extract.corners[corner])
  assemble(part, limit, extract.order_in_whole(course.order), course.releases, released)
}

fn assemble(
  part: Frozen<Part>,
  limit: Size,
  take order: List<ElementIndex>,
  chosen: Releases,
  take released: BitSet,
) -> Plan {
  id = identify(part.mesh(), limit, order, chosen)
  Plan { mesh: part.atlas.mesh, part, id, limit, order, repeats: chosen.repeats, released }
}

inline fn pack(flags: [Bool], position_of: fn(Size) -> Size) -> BitSet {
  var bits = BitSet()
  for i, is_set in flags {
    if is_set { bits.add(position_of(i)) }
  }

  bits
}

// An order of all of a mesh's elements, and the releases for it.
data Course { order: List<ElementIndex>, releases: Releases }

fn best_course(atlas: Atlas, limit: Size) -> Course {
  require limit >= atlas.mesh.smallest_limit
  claim has_each_once(result.order, atlas.mesh.elements.size)
  claim Schedule {
    mesh: atlas.mesh.value,
    order: result.order,
    by_corner: result.releases.by_corner,
  }.keeps_the_rules(limit)

  // A caller never does worse than by reading the file from the top.
  spec element_count = atlas.mesh.elements.size
  claim if releases.choose(atlas.mesh.value, file_order(element_count), limit) returns for_file {
    result.releases.repeats <= for_file.repeats
  }

  // The stream is the walk's, unless the file's order needs fewer repeats.
  claim if file_order(element_count) returns in_file
      and walk.order_elements(atlas, limit) returns in_walk
      and releases.choose(atlas.mesh.value, in_file, limit) returns for_file
      and releases.choose(atlas.mesh.value, in_walk, limit) returns for_walk {
    if for_file.repeats < for_walk.repeats {
      result.order == in_file and result.releases == for_file
    } else {
      result.order == in_walk and result.releases == for_walk
    }
  }

  claim never panics
  claim terminates

  mesh = atlas.mesh
  var order = walk.order_elements(atlas, limit)
  var chosen = releases.choose(mesh.value, order, limit)
  if chosen.repeats > 0 {
    listed = file_order(mesh.elements.size)
    if releases.choose_if_fewer(mesh.value, listed, limit, chosen.repeats) is some(better) {
      order = listed
      chosen = better
    }
  }

  Course { order, releases: chosen }
}

// The id covers the whole mesh. It covers the order and the releases too, since they tell one part
// from another, and another version of the server may choose differently for the same part.
fn identify(mesh: Mesh, limit: Size, order: [ElementIndex], chosen: Releases) -> u64 {
  var hash = xxh.Xxh64.new(mesh.digest())
  hash.add(u64(limit).le_bytes())
  for element in order { hash.add(u32(Int(element)).le_bytes()) }
  for piece in chosen.by_corner.chunks(4096) {
    hash.add(piece.map(is_released => u8(Int(is_released))))
  }

  hash.digest()
}
