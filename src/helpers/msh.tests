// Writes Gmsh's MSH 2.2 text format, for tests that need a good file.

// Each argument has the lines of one section.
pub fn file_with(nodes: [Text], elements: [Text], names: [Text] = []) -> Text {
  var file = "$MeshFormat\n2.2 0 8\n$EndMeshFormat\n"
  if not names.is_empty() { file.add(section("PhysicalNames", names)) }
  file + section("Nodes", nodes) + section("Elements", elements)
}

pub fn section(title: Str, lines: [Text]) -> Text {
  var text = "${title}\n{lines.size}\n"
  for line in lines { text.add("{line}\n") }
  text + "$End{title}\n"
}
