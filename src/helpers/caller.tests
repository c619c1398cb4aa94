// A caller for the scenes, written from the protocol alone. It checks each rule against the shape
// that the mesh's file was made from.
import crc
import server/scenarios { close, write_bytes }
import ./shapes { Shape }

pub type Caller {
  name: Text,
  shape: Shape,
  limit: Int,
  // The words after `part`, if it chooses one, and the positions of the elements that it should
  // get.
  choice: Text? = none,
  wanted: List<Int>,
  is_connected: Bool = false,
  // These two are saved, and outlive an interruption.
  stream_id: Text? = none,
  delivered: List<Int> = [],
  // The ids of the points in memory, or none after an interruption.
  pub readonly held: Set<Int>? = none,
}

pub fn Caller.new(name: Str, shape: Shape, limit: Int) -> Caller {
  Caller { name, shape, limit, wanted: List.filled_by(shape.size, i => i) }
}

// Chooses the elements whose lowest point is in `first..end`, and that are in the group, if given.
pub fn Caller.with_part(take self, group: Int?, first: Int, end: Int) -> Caller {
  box = "box {shapes.point_at(first).x} -1e9 0 {shapes.point_at(end).x} 1e9 1"
  wanted = @wanted.filter(i => {
    (group is none or group == i % 2) and @shape[i].min() is some(lowest) and first <= lowest < end
  })

  choice = if group is some(chosen) { "groups {chosen} {box}" } else { box }
  Caller { ..self, choice, wanted }
}

// Returns false if the connection turned out to be gone.
fn Caller.choose_part(edit self) -> Bool {
  choice = @choice else return true
  reply = write_bytes(@name, "part {choice}\n", 10s)
  @is_connected = true
  if reply.bytes().is_empty() { return false }

  points = Set.of(@wanted.flat_map(i => @shape[i]))
  needed = @wanted.map(i => Set.of(@shape[i]).size).max() else 0
  expect reply.bytes() == "part {points.size} {@wanted.size} {needed}\n"
  true
}

pub fn Caller.interrupt(edit self) {
  if replace(edit @is_connected, false) { close(@name) }
  @held = none
}

// What becomes of a reply on its way. The position wraps around to fit the reply.
pub type Mishap = cut_at(u16) | flip_bit_at(u16)

// Makes whichever request is due, and uses the blocks of the reply that pass their checks.
pub fn Caller.advance(edit self, count: Int, mishap: Mishap? = none) {
  if @held is none and not @choose_part() { return @interrupt() }
  request = if @held is not none {
    "next {@delivered.size} {count}"
  } else if @stream_id is some(id) {
    "resume {@limit} {id} {@delivered.size}"
  } else {
    "start {@limit}"
  }

  reply = write_bytes(@name, "{request}\n", 10s)
  @is_connected = true
  var bytes = copy reply.bytes()
  if mishap is some(kind) and not bytes.is_empty() {
    match kind {
      :cut_at(at) => bytes.truncate(at % bytes.size)
      :flip_bit_at(at) => bytes[at % bytes.size] ^= 1
    }
  }

  is_whole = @use_checked_blocks(bytes)
  if not is_whole or bytes.is_empty() or reply.is_closed() { @interrupt() }
}

// Returns false if something is left over that's damaged or unfinished.
fn Caller.use_checked_blocks(edit self, bytes: [u8]) -> Bool {
  var rest = bytes
  while rest.find_bytes("\ncheck ") is some(at) {
    block = rest[..at + 1]
    rest = rest[at + 1..].strip_prefix("check {crc.crc32(0, block).hex(8)}\n") else return false
    @use_block(block.utf8_lossy().lines())
  }

  rest.is_empty()
}

fn Caller.use_block(edit self, lines: [Str]) {
  var held = @held else Set<Int>()
  expect held.size + lines.count(line => line.starts_with("point ")) <= @limit
  for line in lines {
    match line.words().list() {
      ["stream", id, total, _] => {
        expect total == "{@wanted.size}" and (@stream_id is none or @stream_id == id)
        @stream_id = id
      }
      ["batch", first, end] => {
        expect first == "{@delivered.size}"
        expect end == "{@delivered.size + lines.count(each => each.starts_with("element "))}"
      }
      ["point", id, x, y, z] => {
        point = shapes.point_at(number(id) - 1)
        expect held.add(point.id)
        expect x.to_float() == point.x and y.to_float() == point.y and z.to_float() == point.z
      }
      ["element", id, ..] => {
        position = number(id) - 1001
        point_ids = @shape[position].map(point => point + 1)
        listed = point_ids.map(it => "{it}").join(" ")
        expect line == "element {id} {shapes.kind} {position % 2} {listed}"
        expect point_ids.all(it => held.has(it))
        @delivered.push(position)
      }
      ["release", id] => expect held.swap_remove(number(id))
      else => panic("an unknown line: {line}")
    }
  }

  @held = held
}

fn number(word: Str) -> Int { word.to_int() else panic("not a number: {word}") }

pub fn Caller.is_finished(self) -> Bool { @held is not none and @delivered.size == @wanted.size }

// Gets the rest of the stream, and checks that it had each of its elements once, and no other.
pub fn Caller.finish(edit self, count: Int) {
  // It may take a request to find that the connection is gone, and another to resume.
  for _ in 0..@shape.size + 2 {
    if not @is_finished() { @advance(count) }
  }

  expect @delivered.sorted() == @wanted
  expect @held is some(held) and held.is_empty()
}
