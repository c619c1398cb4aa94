// Reads a mesh in Gmsh's MSH 2.2 text format, a line at a time, so that the file is never held
// whole.
import io
import ./mesh { Label, Mesh, Point, PointIndex, max_count, nodes_needed }

const max_line_size = 1 << 20

pub type Problem =
  | wrong_format
  | bad_section
  | bad_count
  | bad_point
  | bad_element
  | wrong_size(WrongSize)
  | repeated_id
  | unknown_point
  | too_large
  | missing_end
  | reopened
  | cut_short

table message(problem: Problem) -> Text {
  :wrong_format      => "this isn't an MSH 2.2 text file"
  :bad_section       => "expected the start of a section"
  :bad_count         => "expected a count of at most 4,000,000,000"
  :bad_point         => "expected a node, as: id x y z"
  :bad_element       => "expected an element, as: id type tag-count tags nodes"
  :wrong_size(wrong) => wrong.message()
  :repeated_id       => "this id was used before"
  :unknown_point     => "the element names a node that wasn't listed"
  :too_large         => "the elements have more than 4,000,000,000 corners"
  :missing_end       => "expected the end of the section"
  :reopened          => "this section opens again before its end"
  :cut_short         => "the file ends too soon"
}

pub data WrongSize { kind: Int, needed: Int, listed: Int }

fn WrongSize.message(self) -> Text {
  verb = if @listed == 1 { "is" } else { "are" }
  "type {@kind} needs {@needed.with_noun("node")} and {@listed} {verb} listed"
}

pub data BadMesh { line_number: Int, problem: Problem }

pub BadMesh is Shown {
  fn text(self) -> LogLine { "line {@line_number} of the mesh: {message(@problem)}" }
}

type Section = nodes | elements

// What the next line has to be.
type Expected =
  | header
  | version
  | section
  | count(Section)
  | rows(Section, left: Int)
  | end(line: Text)
  | name_or_end
  | anything_or_end(section_name: Text)

type Reader {
  mesh: Mesh = Mesh(),
  expected: Expected = :header,
  line_number: Size = 0,
  has_elements: Bool = false,
  point_indexes: Map<Int, PointIndex> = Map(),
  element_ids: Set<Int> = Set(),
}

pub fn load(path: Path) -> Mesh {
  var reader = Reader {}
  io.open(path).each_line(max_line_size, line => reader.add_line(line))
  reader.finish()
}

fn Reader.add_line(edit self, line: [u8]) {
  @line_number += 1
  trimmed = line.trim()
  if trimmed.is_empty() { return }
  @expected = @read(trimmed) catch problem { fail BadMesh { line_number: @line_number, problem } }
}

fn Reader.finish(take self) -> Mesh {
  if @expected is not :section or not @has_elements {
    fail BadMesh { line_number: @line_number + 1, problem: :cut_short }
  }

  take @mesh
}

// Reads a line that isn't blank, and returns what has to follow it.
fn Reader.read(edit self, line: [u8]) -> Expected {
  match @expected {
    :header => if line == "$MeshFormat" { :version } else { fail Problem.wrong_format }
    :version => {
      if line.words().list() is not ["2.2", "0", _] { fail Problem.wrong_format }
      :end("$EndMeshFormat")
    }
    :section => start_section(line)
    :count(section) => {
      count = line.parse_digits(10) else fail Problem.bad_count
      if count > max_count { fail Problem.bad_count }
      if section is :elements { @has_elements = true }
      expect_rows(section, Int(count))
    }
    :rows(section, left) => {
      match section {
        :nodes => @add_point(line)
        :elements => @add_element(line)
      }

      expect_rows(section, left - 1)
    }
    :end(end) => if line == end { :section } else { fail Problem.missing_end }
    :name_or_end => {
      if ends_section(line, "PhysicalNames") { return :section }
      if parse_name(line) is some((group, name)) { @mesh.add_name(group, name) }
      :name_or_end
    }
    :anything_or_end(name) => if ends_section(line, name) {
      :section
    } else {
      :anything_or_end(name)
    }
  }
}

// A section that opens again has lost its end, and would otherwise hide all up to the next one's.
fn ends_section(line: [u8], name: Str) -> Bool {
  title = line.strip_prefix("$") else return false
  if title == name { fail Problem.reopened }
  title.strip_prefix("End") == name.bytes
}

fn start_section(line: [u8]) -> Expected {
  match line.utf8()?.strip_prefix("$") else fail Problem.bad_section {
    "Nodes" => :count(:nodes)
    "Elements" => :count(:elements)
    "PhysicalNames" => :name_or_end
    name => :anything_or_end(name)
  }
}

table expect_rows(section: Section, left: Int) -> Expected {
  :nodes    | 0 => :end("$EndNodes")
  :elements | 0 => :end("$EndElements")
  _         | _ => :rows(section, left)
}

// Reads a line such as `2 1 "south deck"`, and returns the group's number and the name.
fn parse_name(line: [u8]) -> (Int, [u8])? {
  (numbers, rest) = line.cut('"')
  [dimension, group] = numbers.words().list() else return none
  if dimension.to_int() is none { return none }
  (try group.to_int(), try rest?.strip_suffix("\""))
}

fn Reader.add_point(edit self, line: [u8]) {
  point = parse_point(line) else fail Problem.bad_point
  if @point_indexes.has(point.id) { fail Problem.repeated_id }
  if @mesh.points.size >= max_count { fail Problem.too_large }
  @point_indexes[point.id] = @mesh.add_point(point)
}

fn parse_point(line: [u8]) -> Point? {
  [id, x, y, z] = line.words().list() else return none
  Point { id: try id.to_int(), x: try x.to_float(), y: try y.to_float(), z: try z.to_float() }
}

fn Reader.add_element(edit self, line: [u8]) {
  numbers = line.words().map(word => word.to_int() else fail Problem.bad_element)
  [id, kind, tag_count, ..] = numbers else fail Problem.bad_element
  if not 0 <= tag_count <= numbers.size - 3 { fail Problem.bad_element }

  // The count is checked first, since a tag that's taken for a node may not name one.
  nodes = numbers[3 + tag_count..]
  if nodes_needed(kind) is some(needed) and nodes.size != needed {
    fail Problem.wrong_size(WrongSize { kind, needed, listed: nodes.size })
  }

  if nodes.is_empty() { fail Problem.bad_element }
  if not @element_ids.add(id) { fail Problem.repeated_id }

  corners = nodes.map(point_id => @point_indexes.get(point_id) else fail Problem.unknown_point)

  if @mesh.corners.size + corners.size > max_count { fail Problem.too_large }
  @mesh.add_element(Label { id, kind, group: if tag_count > 0 { numbers[3] } else { 0 } }, corners)
}
