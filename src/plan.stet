// The whole stream for one limit, worked out before any of it is sent.
import ./atlas { Atlas }
import ./mesh { ElementIndex, Mesh }
import ./releases { Releases }
import ./route { has_each_once }
import ./walk

pub type Plan {
  pub readonly limit: Size,
  pub readonly order: List<ElementIndex>,
  pub readonly releases: Releases,
}

pub fn Plan.new(mesh: Mesh, atlas: Atlas, limit: Size) -> Plan {
  require limit >= mesh.smallest_limit
  claim has_each_once(result.order, mesh.elements.size)
  claim result.limit == limit

  order = walk.order_elements(mesh, atlas, limit)
  Plan { limit, releases: releases.choose(mesh, order, limit), order }
}
