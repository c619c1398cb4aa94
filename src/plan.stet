// The whole stream for one limit, worked out before any of it is sent.
import xxh
import ./atlas { Atlas }
import ./mesh { ElementIndex, Mesh }
import ./releases { Releases }
import ./route { has_each_once }
import ./walk

// The same mesh and limit always give the same plan, so a resume can work it out again.
pub type Plan {
  pub readonly id: u64,
  pub readonly limit: Size,
  pub readonly order: List<ElementIndex>,
  pub readonly releases: Releases,
}

pub fn Plan.new(mesh: Mesh, atlas: Atlas, limit: Size) -> Plan {
  require limit >= mesh.smallest_limit
  claim has_each_once(result.order, mesh.elements.size)
  claim result.limit == limit

  order = walk.order_elements(mesh, atlas, limit)
  chosen = releases.choose(mesh, order, limit)
  Plan { id: identify(mesh, limit, order, chosen), limit, order, releases: chosen }
}

// The id covers the order and the releases too, since another version of the server may choose
// differently for the same mesh.
fn identify(mesh: Mesh, limit: Size, order: [ElementIndex], chosen: Releases) -> u64 {
  var hash = xxh.Xxh64.new(mesh.digest())
  hash.add(u64(limit).le_bytes())
  for element in order { hash.add(u32(Int(element)).le_bytes()) }
  for part in chosen.by_corner.chunks(4096) {
    hash.add(part.map(is_released => u8(Int(is_released))))
  }

  hash.digest()
}
