// What the server has to offer. All connections share it, and it never changes.
import ./atlas { Atlas }
import ./groups { Group, are_groups_of, count_groups }
import ./mesh { Mesh }

pub type Catalog { pub readonly atlas: Atlas, pub readonly groups: List<Group> }
  claim are_groups_of(@atlas.mesh.value, @groups)

pub fn Catalog.new(take mesh: Mesh) -> Catalog {
  atlas = Atlas(mesh)
  groups = count_groups(atlas.mesh.value)
  Catalog { atlas, groups }
}

pub fn Catalog.mesh(self) -> read Mesh { @atlas.mesh.value }
