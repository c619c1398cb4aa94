// Writes every line that callers receive.
import crc
import ./boxes { Bounds }
import ./groups { Group }
import ./mesh { ElementIndex, Mesh, PointIndex }
import ./parts { Part }
import ./plan { Plan }
import ./stream { Step }

// The caller gets an `error` line, and the connection is closed. So the requests that it had
// already sent can't run on a stream that it didn't mean, or as some other protocol's data.
pub type Refusal =
  | bad_request
  | no_group(item: Text)
  | near_end
  | empty_part
  | limit_too_small(smallest: Size)
  | no_stream
  | wrong_count(sent: Size)
  | wrong_stream
  | past_end(total: Size)
  | busy

pub table error_line(refusal: Refusal) -> Text {
  :bad_request               => "error bad-request\n"
  :no_group(item)            => "error no-group {item}\n"
  :near_end                  => "error near-end\n"
  :empty_part                => "error empty-part\n"
  :limit_too_small(smallest) => "error limit-too-small {smallest}\n"
  :no_stream                 => "error no-stream\n"
  :wrong_count(sent)         => "error wrong-count {sent}\n"
  :wrong_stream              => "error wrong-stream\n"
  :past_end(total)           => "error past-end {total}\n"
  :busy                      => "error busy\n"
}

pub fn mesh_line(mesh: Mesh) -> Text {
  "mesh {mesh.points.size} {mesh.elements.size} {mesh.smallest_limit}\n"
}

pub fn extent_line(extent: Bounds) -> Text {
  Bounds { low, high } = extent
  "extent {low.x} {low.y} {low.z} {high.x} {high.y} {high.z}\n"
}

pub fn fingerprint_line(mesh: Mesh) -> Text { "fingerprint {mesh.fingerprint().hex(16)}\n" }

pub fn part_line(part: Part) -> Text {
  "part {part.point_count} {part.element_count} {part.smallest_limit}\n"
}

pub fn done_line(plan: Plan) -> Text { "done {plan.order.size}\n" }

// Lines that haven't been sent yet. A `check` line has the CRC-32 of those since the last one.
pub type Output {
  // The lines are `bytes` and then `text`. Numbers are faster to write into text, but a group's
  // name may not be UTF-8.
  bytes: List<u8> = [],
  text: Text = "",
  // `checksum` covers the unchecked lines that come before `text[summed..]`, even those that were
  // sent.
  checksum: u32 = 0,
  summed: Size = 0,
}

pub fn Output.new() -> Output { Output {} }

pub fn Output.size(self) -> Size { @bytes.size + @text.size }

// Removes the lines so far, to be sent. They still count toward the next check.
pub fn Output.take_lines(edit self) -> List<u8> {
  @update_checksum()
  @summed = 0
  text = replace(edit @text, "").into_bytes()
  if @bytes.is_empty() { text } else { replace(edit @bytes, []) + text }
}

fn Output.add_bytes(edit self, line: [u8]) {
  if not @text.is_empty() { @bytes = @take_lines() }
  @bytes.extend(line)
  @checksum = crc.crc32(@checksum, line)
}

fn Output.update_checksum(edit self) {
  @checksum = crc.crc32(@checksum, @text.bytes[@summed..])
  @summed = @text.size
}

pub fn Output.add_check(edit self) {
  @update_checksum()
  @text.add("check {@checksum.hex(8)}\n")
  @checksum = 0
  @summed = @text.size
}

pub fn Output.add_group(edit self, mesh: Mesh, group: Group) {
  var line = "group {group.number} {group.element_count}".into_bytes()
  for name in mesh.names_of(group.number) { line.extend(concat([" \"", name, "\""])) }
  line.push('\n')
  @add_bytes(line)
}

pub fn Output.add_heading(edit self, plan: Plan) {
  @text.add("stream {plan.id.hex(16)} {plan.order.size} {plan.repeats}\n")
}

// `first` is how many elements came before this batch.
pub fn Output.add_batch(edit self, mesh: Mesh, first: Size, steps: [Step]) {
  @text.add("batch {first} {first + steps.size}\n")
  for step in steps {
    for point in step.sends { @add_point(mesh, point) }
    @add_element(mesh, step.element)
    for point in step.releases { @text.add("release {mesh.points[point].id}\n") }
  }

  @add_check()
}

pub fn Output.add_point(edit self, mesh: Mesh, index: PointIndex) {
  point = mesh.points[index]
  @text.add("point {point.id} {point.x} {point.y} {point.z}\n")
}

fn Output.add_element(edit self, mesh: Mesh, index: ElementIndex) {
  label = mesh.elements[index].label
  @text.add("element {label.id} {label.kind} {label.group}")
  for point in mesh.points_of(index) { @text.add(" {mesh.points[point].id}") }
  @text.push('\n')
}
