// The whole stream for one limit, worked out before any of it is sent.
import bitset { BitSet }
import xxh
import ./atlas { Atlas }
import ./mesh { ElementIndex, Mesh }
import ./releases { Releases }
import ./route { file_order, has_each_once }
import ./schedule { Schedule }
import ./walk

// The same mesh and limit always give the same plan, so a resume can work it out again.
pub type Plan {
  pub readonly mesh: Frozen<Mesh>,
  pub readonly id: u64,
  pub readonly limit: Size,
  pub readonly order: List<ElementIndex>,
  pub readonly repeats: Size,
  // The corners whose points are released after their elements. A plan is kept for a long time, so
  // it has a bit for each corner where `releases` has a byte.
  pub readonly released: BitSet,
  pub readonly releases: ProofOnly<Releases>,
}
  claim @repeats == @releases.repeats
  claim every corner, is_released in @releases.by_corner { @released.has(corner) == is_released }
  claim has_each_once(@order, @mesh.elements.size)
  claim @schedule().keeps_the_rules(@limit)

pub spec fn Plan.schedule(self) -> Schedule {
  Schedule { mesh: @mesh.value, order: @order, by_corner: @releases.by_corner }
}

pub fn Plan.new(atlas: Atlas, limit: Size) -> Plan {
  require limit >= atlas.mesh.smallest_limit
  claim identical(result.mesh, atlas.mesh) and result.limit == limit

  // A caller never does worse than by reading the file from the top.
  spec element_count = atlas.mesh.elements.size
  claim if releases.choose(atlas.mesh.value, file_order(element_count), limit) returns for_file {
    result.repeats <= for_file.repeats
  }

  // The stream is the walk's, unless the file's order needs fewer repeats.
  claim if file_order(element_count) returns in_file
      and walk.order_elements(atlas, limit) returns in_walk
      and releases.choose(atlas.mesh.value, in_file, limit) returns for_file
      and releases.choose(atlas.mesh.value, in_walk, limit) returns for_walk {
    if for_file.repeats < for_walk.repeats {
      result.order == in_file and result.releases == for_file
    } else {
      result.order == in_walk and result.releases == for_walk
    }
  }

  claim never panics
  claim terminates

  mesh = atlas.mesh
  var order = walk.order_elements(atlas, limit)
  var chosen = releases.choose(mesh.value, order, limit)
  if chosen.repeats > 0 {
    listed = file_order(mesh.elements.size)
    if releases.choose_if_fewer(mesh.value, listed, limit, chosen.repeats) is some(better) {
      order = listed
      chosen = better
    }
  }

  Plan {
    mesh,
    id: identify(mesh.value, limit, order, chosen),
    limit,
    order,
    repeats: chosen.repeats,
    released: pack(chosen.by_corner),
    releases: proof_only(chosen),
  }
}

fn pack(flags: [Bool]) -> BitSet {
  claim every i: Int { result.has(i) == (flags.get(i) == true) }
  claim never panics
  claim terminates

  var bits = BitSet()
  for done, is_set in flags {
    invariant every i: Int { bits.has(i) == (i < done and flags.get(i) == true) }

    if is_set { bits.add(done) }
  }

  bits
}

// The id covers the order and the releases too, since another version of the server may choose
// differently for the same mesh.
fn identify(mesh: Mesh, limit: Size, order: [ElementIndex], chosen: Releases) -> u64 {
  var hash = xxh.Xxh64.new(mesh.digest())
  hash.add(u64(limit).le_bytes())
  for element in order { hash.add(u32(Int(element)).le_bytes()) }
  for part in chosen.by_corner.chunks(4096) {
    hash.add(part.map(is_released => u8(Int(is_released))))
  }

  hash.digest()
}
