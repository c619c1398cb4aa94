// What the server has to offer. All connections share it, and it never changes.
import ./atlas { Atlas }
import ./boxes { Bounds }
import ./group_list { Range }
import ./groups { Group, are_groups_of, count_groups }
import ./mesh { Mesh }
import ./parts { Part }

pub type Catalog { pub readonly whole: Frozen<Part>, pub readonly groups: List<Group> }
  claim @whole.is_whole() and are_groups_of(@whole.mesh(), @groups)

pub fn Catalog.new(take mesh: Mesh) -> Catalog {
  whole = Frozen.of(Part.whole(Atlas(mesh)))
  groups = count_groups(whole.mesh())
  Catalog { whole, groups }
}

pub fn Catalog.mesh(self) -> read Mesh { @whole.mesh() }

pub fn Catalog.extent(self) -> Bounds? { @whole.mesh_extent }

pub fn Catalog.has_group_in(self, range: Range) -> Bool {
  claim result == any element in @mesh().elements { range.has(element.label.group) }

  at = @groups.partition_point(group => group.number < range.low)
  @groups.get(at) is some(group) and range.has(group.number)
}
