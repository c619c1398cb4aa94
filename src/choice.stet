// Which elements a `part` request asks for, by its list of groups and its box together.
import ./boxes { Bounds, anchor_of }
import ./group_list { GroupList }
import ./mesh { ElementIndex, Mesh }

// An element has to meet each condition that's given, so `Choice {}` takes them all.
pub data Choice { groups: GroupList? = none, box: Bounds? = none }

pub fn Choice.is_all(self) -> Bool { @groups is none and @box is none }

// `extent` is the whole mesh's, and is none only if it has no elements.
pub fn Choice.takes(self, mesh: Mesh, extent: Bounds?, element: ElementIndex) -> Bool {
  proved require Int(element) < mesh.elements.size

  group = mesh.elements[element].label.group
  if @groups is some(list) and not list.has(group) { return false }
  box = @box else return true
  extent is some(bounds) and box.has(anchor_of(mesh, element), bounds)
}

// The same choice, with each bound that just misses an end of the mesh moved out to that end.
pub fn Choice.moved_out(self, extent: Bounds?) -> Choice {
  bounds = extent else return self
  Choice { ..self, box: @box.map(box => box.moved_out(bounds)) }
}

// Whether an element is left out only because some bounds just miss the mesh's ends.
pub fn Choice.loses_an_element(self, mesh: Mesh, extent: Bounds?) -> Bool {
  claim result == any i in 0..mesh.elements.size {
    @moved_out(extent).takes(mesh, extent, ElementIndex(i))
      and not @takes(mesh, extent, ElementIndex(i))
  }

  moved = @moved_out(extent)
  if moved.box == @box { return false }  // Most boxes need no search.
  for i in 0..mesh.elements.size {
    element = ElementIndex(i)
    if moved.takes(mesh, extent, element) and not @takes(mesh, extent, element) { return true }
  }

  false
}
