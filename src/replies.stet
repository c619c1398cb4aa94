// Writes the lines that callers receive.
import crc
import ./choice { Bounds }
import ./groups { Group }
import ./mesh { ElementIndex, Mesh, PointIndex }
import ./plan { Plan }
import ./stream { Step }

// Lines that haven't been sent yet. A `check` line has the CRC-32 of those since the last one.
pub type Output {
  text: Text = "",
  // `checksum` covers the unchecked lines that were sent, or that are in `text[..summed]`.
  checksum: u32 = 0,
  summed: Size = 0,
}

pub fn Output.new() -> Output { Output {} }

pub fn Output.size(self) -> Size { @text.size }

// Removes the lines so far, to be sent. They still count toward the next check.
pub fn Output.take_lines(edit self) -> Text {
  @update_checksum()
  @summed = 0
  replace(edit @text, "")
}

fn Output.update_checksum(edit self) {
  @checksum = crc.crc32(@checksum, @text.bytes[@summed..])
  @summed = @text.size
}

pub fn Output.add_check(edit self) {
  @update_checksum()
  @text.add(check_line(@checksum))
  @checksum = 0
  @summed = @text.size
}

pub fn check_line(checksum: u32) -> Text { "check {checksum.hex(8)}\n" }

// A name may not be UTF-8, so this line can't go in an Output.
pub fn group_line(mesh: Mesh, group: Group) -> List<u8> {
  var line = "group {group.number} {group.element_count}".into_bytes()
  for name in mesh.names_of(group.number) { line.extend(concat([" \"", name, "\""])) }
  line + ['\n']
}

pub fn extent_line(extent: Bounds) -> Text {
  Bounds { low, high } = extent
  "extent {low.x} {low.y} {low.z} {high.x} {high.y} {high.z}\n"
}

pub fn Output.add_heading(edit self, plan: Plan) {
  @text.add("stream {plan.id.hex(16)} {plan.order.size} {plan.repeats}\n")
}

// `first` is how many elements came before this batch.
pub fn Output.add_batch(edit self, mesh: Mesh, first: Size, steps: [Step]) {
  @text.add("batch {first} {first + steps.size}\n")
  for step in steps {
    for point in step.sends { @add_point(mesh, point) }
    @add_element(mesh, step.element)
    for point in step.releases { @text.add("release {mesh.points[point].id}\n") }
  }

  @add_check()
}

pub fn Output.add_point(edit self, mesh: Mesh, index: PointIndex) {
  point = mesh.points[index]
  @text.add("point {point.id} {point.x} {point.y} {point.z}\n")
}

fn Output.add_element(edit self, mesh: Mesh, index: ElementIndex) {
  label = mesh.elements[index].label
  @text.add("element {label.id} {label.kind} {label.group}")
  for point in mesh.points_of(index) { @text.add(" {mesh.points[point].id}") }
  @text.push('\n')
}
