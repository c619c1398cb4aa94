// Which groups a mesh has, and how large they are. It's worked out once, at startup.
import ./mesh { Element, Mesh }

pub data Group { number: Int, element_count: Int }

// Returns the groups that have elements, lowest number first.
pub fn count_groups(mesh: Mesh) -> List<Group> {
  claim are_groups_of(mesh, result)

  var counts = Map<Int, Int>()
  for done, element in mesh.elements {
    invariant every number: Int {
      (counts.get(number) else 0) == size_of(mesh.elements[..done], number)
    }

    invariant every _, count in counts { count > 0 }

    counts.increment(element.label.group)
  }

  counts.keys().sorted().map(number => Group { number, element_count: counts[number] })
}

pub spec fn are_groups_of(mesh: Mesh, groups: [Group]) -> Bool {
  (every b in 0..groups.size {
    every a in 0..b { groups[a].number < groups[b].number }
  })
    and (every group in groups {
      0 < group.element_count == size_of(mesh.elements, group.number)
    })
    and every element in mesh.elements { groups.any(group => group.number == element.label.group) }
}

spec fn size_of(elements: [Element], number: Int) -> Int {
  elements.count(element => element.label.group == number)
}
