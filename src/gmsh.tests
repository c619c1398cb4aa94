import ./mesh { ElementIndex }

fn parse(text: Str) -> Mesh {
  var reader = Reader {}
  for line in text.lines() { reader.add_line(line) }
  reader.finish()
}

const header = "$MeshFormat\n2.2 0 8\n$EndMeshFormat\n"
const three_nodes = "$Nodes\n3\n7 0 0 0\n30 1.5 -2 1e-3\n9 0 1 0\n$EndNodes\n"

// The element is on line 12.
fn with_element(line: Str) -> Text { "{header}{three_nodes}$Elements\n1\n{line}\n$EndElements\n" }

test "ids, coordinates and the order of corners are kept" {
  read = parse(with_element("41 2 2 5 6 9 7 30"))
  expect read.points[1] == Point { id: 30, x: 1.5, y: -2.0, z: 0.001 }
  expect read.elements.map(element => element.label) == [Label { id: 41, kind: 2, group: 5 }]
  expect read.points_of(ElementIndex(0)).map(point => read.points[point].id) == [9, 7, 30]
  expect read.smallest_limit == 3
}

test "a collapsed element needs room for each of its points just once" {
  read = parse(with_element("1 3 0 7 30 9 9"))
  expect read.corners.size == 4 and read.smallest_limit == 3
  expect read.elements[0].label.group == 0
}

test "other sections, blank lines and extra spaces are skipped" {
  section = each("PhysicalNames", "Comments")
  names = "${section}\r\n1\r\n2 5 \"deck\"\r\n$End{section}\r\n\r\n"
  read = parse("{header}{names}{three_nodes}$Elements\n1\n 1  1\t0 7 9 \n$EndElements")
  expect read.elements.size == 1 and read.smallest_limit == 2
}

test "another version, or the binary format, is refused" {
  expect parse("solid bridge") fails BadMesh { line_number: 1, problem: :wrong_format }
  expect parse("$MeshFormat\n{each("4.1 0 8", "2.2 1 8")}") fails BadMesh {
    line_number: 2,
    problem: :wrong_format,
  }
}

test "a line between sections is refused" {
  expect parse("{header}1 0 0 0") fails BadMesh { line_number: 4, problem: :bad_section }
}

test "a bad element is refused, with its line" {
  (line, problem) = each(
    ("1 2 0 7 30 8", Problem.unknown_point),
    ("1 2 0", Problem.wrong_size(WrongSize { kind: 2, needed: 3, listed: 0 })),
    ("1 2 2 7 30", Problem.wrong_size(WrongSize { kind: 2, needed: 3, listed: 0 })),
    ("1 2 1 5 6 7 30 9", Problem.wrong_size(WrongSize { kind: 2, needed: 3, listed: 4 })),
    ("1 99 0", Problem.bad_element),
    ("1 99 2 7 30", Problem.bad_element),
    ("1 2 3 7 30", Problem.bad_element),
    ("1 2 -1 7 30", Problem.bad_element),
    ("1 2 9223372036854775807 7", Problem.bad_element),
    ("1 2 0 7 x", Problem.bad_element),
  )
  expect parse(with_element(line)) fails BadMesh(bad)
    and bad == BadMesh { line_number: 12, problem }
}

// The nodes of Gmsh's types 1 to 19.
const node_counts: List<Int> = [2, 3, 4, 4, 8, 6, 5, 3, 6, 9, 10, 27, 18, 14, 1, 8, 20, 15, 13]

test "an element is refused just when its type needs another number of nodes" {
  for kind in -1..=21 {
    for listed in 1..=28 {
      for tags in ["0", "2 7 7"] {
        file = with_element("1 {kind} {tags}{" 9".repeat(listed)}")
        if node_counts.get(kind - 1) is some(needed) and needed != listed {
          expect parse(file) fails BadMesh { line_number: 12, problem: :wrong_size(wrong) }
            and wrong == WrongSize { kind, needed, listed }
        } else {
          expect parse(file).corners.size == listed
        }
      }
    }
  }
}

test "the first bad line is named, with its type and both counts" {
  (line, expected) = each(
    ("2 15 0 7 9", "type 15 needs 1 node and 2 are listed"),
    ("2 1 0 7", "type 1 needs 2 nodes and 1 is listed"),
  )
  file = "{header}{three_nodes}$Elements\n3\n1 15 0 7\n{line}\n3 3 0 8\n$EndElements\n"
  expect parse(file) fails BadMesh { line_number: 13, problem } and message(problem) == expected
}

test "a bad node is refused" {
  expect parse(
    "{header}$Nodes\n1\n{each("1 0 0", "1 0 0 nan", "1 0 0 1e999", "$EndNodes")}"
  ) fails BadMesh { line_number: 6, problem: :bad_point }
}

test "an id can't be used twice" {
  expect parse("{header}$Nodes\n2\n1 0 0 0\n1 1 1 1") fails BadMesh { problem: :repeated_id, .. }
  expect parse("{header}{three_nodes}$Elements\n2\n4 15 0 7\n4 15 0 9") fails BadMesh {
    problem: :repeated_id,
    ..,
  }
}

test "a count has to match its rows" {
  expect parse("{header}$Nodes\n1\n1 0 0 0\n2 0 0 0") fails BadMesh { problem: :missing_end, .. }
  expect parse("{header}$Nodes\n{each("-1", "4000000001")}") fails BadMesh {
    problem: :bad_count,
    ..,
  }
}

test "a file that's cut off anywhere is refused" {
  whole = with_element("41 2 2 5 6 9 7 30").trim_end()
  for size in 0..whole.size { expect parse(whole[..size]) fails BadMesh { .. } }
}

fn names_section(lines: Str) -> Text { "$PhysicalNames\n{lines}\n$EndPhysicalNames\n" }

fn names_in(file: Str, group: Int) -> List<Text> {
  parse(file).names_of(group).map(name => name.utf8_lossy())
}

test "a name is all that's between its outer quotes" {
  name = each("south deck", " a  b\t", "", "6\" pipe", "$EndPhysicalNames", "brønn")
  file = with_element("1 15 0 7") + names_section(" 2\t-5  \"{name}\" \r")
  expect names_in(file, -5) == [name]
}

test "other lines among the names are skipped" {
  line = each(
    "5",
    "5 \"a\"",
    "2 5",
    "2 5 a",
    "2 5 \"",
    "2 5 \"a",
    "2 5 \"a\" b",
    "x 5 \"a\"",
    "2 5.0 \"a\"",
    "2 5 5 \"a\"",
    "$Nodes",
  )
  file = with_element("1 15 0 7") + names_section("{line}\n2 5 \"deck\"")
  expect names_in(file, 5) == ["deck"]
}

test "names keep the file's order, through all of its sections, and don't change the fingerprint" {
  plain = with_element("1 15 1 5 7")
  named = plain.replace("$Nodes", names_section("3 5 \"b\"\n1 5 \"a\"") + "$Nodes")
    + names_section("2 5 \"b\"")
  expect names_in(named, 5) == ["b", "a", "b"] and names_in(named, 3).is_empty()
  expect parse(named).fingerprint() == parse(plain).fingerprint()
}

table SectionKind | title: Str {
  format          | "MeshFormat"
  names           | "PhysicalNames"
  node_data       | "NodeData"
  comments        | "Comments"
  nodes           | "Nodes"
  elements        | "Elements"
}

fn body_of(kind: SectionKind, id: Int) -> Text {
  match kind {
    :format => "2.2 0 8\n"
    :names => "1\n0 5 \"name {id}\"\n"
    :node_data => "1\n\"stress\"\n"
    :comments => ""
    :nodes => "1\n{id} 0 0 0\n"
    :elements => "1\n{id} 15 1 5 7\n"
  }
}

test "joined sections load with all that's in them, or are refused if any lacks its end" (
  sections: [SectionKind; 6],
) {
  for unended in -1..sections.size {
    var file = with_element("1 15 0 7")
    for i, kind in sections {
      file.add("${kind.title}\n{body_of(kind, 100 + i)}")
      if i != unended { file.add("$End{kind.title}\n") }
    }

    if unended >= 0 {
      expect parse(file) fails BadMesh { .. }
    } else {
      read = parse(file)
      expect read.points.size == 3 + sections.count(kind => kind is :nodes)
      expect read.elements.size == 1 + sections.count(kind => kind is :elements)
      expect read.names_of(5).size == sections.count(kind => kind is :names)
    }
  }
}

test "only a section's own opening line is refused inside it" {
  name = each("PhysicalNames", "NodeData")
  others = "{name}\n${name}s\n${name} 1\n$End{name}s\n$Nodes\n$Nodes\n$EndNodes\n"
  opened = "{with_element("1 15 0 7")}${name}\n{others}"
  expect parse("{opened}$End{name}").elements.size == 1
  expect parse("{opened} ${name} \r\n$End{name}") fails BadMesh {
    line_number: 22,
    problem: :reopened,
  }
}
