// What the server has to offer. All connections share it, and it never changes.
import ./atlas { Atlas }
import ./groups { Group, are_groups_of, count_groups }
import ./mesh { Mesh }
import ./parts { Part }

pub type Catalog { pub readonly whole: Frozen<Part>, pub readonly groups: List<Group> }
  claim are_groups_of(@whole.mesh(), @groups)

pub fn Catalog.new(take mesh: Mesh) -> Catalog {
  whole = Frozen.of(Part.whole(Atlas(mesh)))
  groups = count_groups(whole.mesh())
  Catalog { whole, groups }
}

pub fn Catalog.mesh(self) -> read Mesh { @whole.mesh() }
