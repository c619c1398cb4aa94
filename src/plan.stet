// The whole stream for one part and one limit, worked out before any of it is sent.
import bitset { BitSet }
import xxh
import ./atlas { Atlas }
import ./mesh { ElementIndex, Mesh }
import ./parts { Part }
import ./releases { Releases }
import ./schedule { Schedule }
import ./walk

// The same mesh, elements and limit always give the same plan, so a resume can work it out again.
pub type Plan {
  pub readonly mesh: Frozen<Mesh>,
  pub readonly part: Frozen<Part>,
  pub readonly id: u64,
  pub readonly limit: Size,
  pub readonly order: List<ElementIndex>,
  pub readonly repeats: Size,
  // The corners whose points are released after their elements. A plan is kept for a long time, so
  // it has a bit for each corner where `releases` has a byte.
  pub readonly released: BitSet,
  pub readonly releases: ProofOnly<Releases>,
}
  claim @repeats == @releases.repeats
  claim every corner, is_released in @releases.by_corner { @released.has(corner) == is_released }
  claim identical(@mesh, @part.atlas.mesh) and @part.is_listed_by(@order)
  claim @schedule().keeps_the_rules(@limit)

pub spec fn Plan.schedule(self) -> Schedule {
  Schedule { mesh: @mesh.value, order: @order, by_corner: @releases.by_corner }
}

pub spec fn Plan.is_for(self, part: Part, limit: Int) -> Bool {
  @limit == limit and every i: Int { @part.chosen.has(i) == part.chosen.has(i) }
}

pub fn Plan.new(part: Frozen<Part>, limit: Size) -> Plan {
  require limit >= part.smallest_limit
  claim identical(result.part, part) and result.limit == limit

  // A caller never does worse than by reading the file from the top.
  claim if releases.choose(part.mesh(), part.file_order(), limit) returns for_file {
    result.repeats <= for_file.repeats
  }

  // The stream is the walk's, unless the file's order needs fewer repeats.
  claim if part.file_order() returns in_file
      and walk_order(part.value, limit) returns in_walk
      and releases.choose(part.mesh(), in_file, limit) returns for_file
      and releases.choose(part.mesh(), in_walk, limit) returns for_walk {
    if for_file.repeats < for_walk.repeats {
      result.order == in_file and result.releases == for_file
    } else {
      result.order == in_walk and result.releases == for_walk
    }
  }

  claim never panics
  claim terminates

  mesh = part.atlas.mesh
  var order = walk_order(part.value, limit)
  var chosen = releases.choose(mesh.value, order, limit)
  if chosen.repeats > 0 {
    listed = part.file_order()
    if releases.choose_if_fewer(mesh.value, listed, limit, chosen.repeats) is some(better) {
      order = listed
      chosen = better
    }
  }

  Plan {
    mesh,
    part,
    id: identify(mesh.value, limit, order, chosen),
    limit,
    order,
    repeats: chosen.repeats,
    released: pack(chosen.by_corner),
    releases: proof_only(chosen),
  }
}

// A part is walked as a mesh of its own, with its own ends. That copy is large, so it isn't kept.
fn walk_order(part: Part, limit: Size) -> List<ElementIndex> {
  if part.is_whole() { return walk.order_elements(part.atlas.value, limit) }
  listed = part.file_order()
  alone = Atlas(part.mesh().extract(listed))
  walk.order_elements(alone, limit).map(element => listed[Int(element)])
}

fn pack(flags: [Bool]) -> BitSet {
  claim every i: Int { result.has(i) == (flags.get(i) == true) }
  claim never panics
  claim terminates

  var bits = BitSet()
  for done, is_set in flags {
    invariant every i: Int { bits.has(i) == (i < done and flags.get(i) == true) }

    if is_set { bits.add(done) }
  }

  bits
}

// The id covers the whole mesh. It covers the order and the releases too, since they tell one part
// from another, and another version of the server may choose differently for the same part.
fn identify(mesh: Mesh, limit: Size, order: [ElementIndex], chosen: Releases) -> u64 {
  var hash = xxh.Xxh64.new(mesh.digest())
  hash.add(u64(limit).le_bytes())
  for element in order { hash.add(u32(Int(element)).le_bytes()) }
  for piece in chosen.by_corner.chunks(4096) {
    hash.add(piece.map(is_released => u8(Int(is_released))))
  }

  hash.digest()
}
