// Parses the lines that callers send.
must not panic

import codec
import ./boxes { Bounds, Location }
import ./choice { Choice }
import ./group_list { GroupList, Range }

pub type PositiveSize = Size where it >= 1

// Where a caller left off: its stream's id, and how many elements it had confirmed.
pub data Bookmark { stream_id: u64, confirmed: Size }

pub type Request =
  | info
  | groups
  | extent
  | fingerprint
  | part(Choice)
  | start(limit: Size)
  | resume(limit: Size, bookmark: Bookmark)
  | next(confirmed: Size, count: PositiveSize)

pub fn parse(line: [u8]) -> Request? {
  words = line.words().list()
  match words {
    ["info"] => :info
    ["groups"] => :groups
    ["extent"] => :extent
    ["fingerprint"] => :fingerprint
    ["part", ..] => :part(try parse_choice(words[1..]))
    ["start", limit] => :start(try parse_size(limit))
    ["resume", limit, id, confirmed] => {
      bookmark = Bookmark { stream_id: try parse_id(id), confirmed: try parse_size(confirmed) }
      :resume(try parse_size(limit), bookmark)
    }
    ["next", confirmed, count] => {
      :next(try parse_size(confirmed), try PositiveSize.of(try parse_size(count)))
    }
    else => none
  }
}

fn parse_choice(words: [[u8]]) -> Choice? {
  match words {
    ["all"] => Choice {}
    ["groups", list] => Choice { groups: try parse_list(list) }
    ["box", ..] => Choice { box: try parse_box(words[1..]) }
    ["groups", list, "box", ..] => {
      Choice { groups: try parse_list(list), box: try parse_box(words[3..]) }
    }
    else => none
  }
}

fn parse_list(list: [u8]) -> GroupList? {
  var ranges = List<Range>()
  for item in (try list.utf8()).split(',') {
    (first, last) = item.cut_text("..")
    range = Range {
      low: try parse_group(first),
      high: try parse_group(last else first),
      written: item,
    }

    if range.low > range.high { return none }
    ranges.push(range)
  }

  GroupList(ranges)
}

// A file's group can be any Int, so a number that's too large for one counts as beyond them all.
fn parse_group(word: Str) -> i128? {
  if parse_size(word.trim_prefix("-")) is none { return none }
  if word.to_int() is some(number) { return i128(number) }
  beyond = i128(1) << 64
  if word.starts_with("-") { -beyond } else { beyond }
}

fn parse_box(words: [[u8]]) -> Bounds? {
  [x0, y0, z0, x1, y1, z1] = words else return none
  Bounds { low: try parse_location(x0, y0, z0), high: try parse_location(x1, y1, z1) }
}

fn parse_location(x: [u8], y: [u8], z: [u8]) -> Location? {
  Location { x: try x.to_float(), y: try y.to_float(), z: try z.to_float() }
}

// A caller may send a huge number to mean "no limit". It counts as the largest Size, which is
// already more than any mesh has of anything.
fn parse_size(word: [u8]) -> Size? { word.parse_size_clamped() }

fn parse_id(word: [u8]) -> u64? {
  if word.size == 16 { codec.from_hex(word)?.be64(0) } else { none }
}

expect parse("resume 8 ffffffffffffffff 3")
  == :resume(8, Bookmark { stream_id: u64.max_value(), confirmed: 3 })

expect parse("resume 8 fff 3") is none
expect parse("start 0") == :start(0)
expect parse("next 12 500") == :next(12, 500)
expect parse("next 12 0") is none
expect parse("start -4") is none
expect parse("start 99999999999999999999") == :start(1 << 56)
expect parse("start 99999999999999999999x") is none
expect parse("start 4 4") is none
expect parse("") is none

expect parse("part groups 3,-09..-2") == :part(Choice {
  groups: GroupList([
    Range { low: 3, high: 3, written: "3" },
    Range { low: -9, high: -2, written: "-09..-2" },
  ]),
})

expect parse("part box -1.5 +2 3e2 .5 0 1") == :part(Choice {
  box: Bounds {
    low: Location { x: -1.5, y: 2.0, z: 300.0 },
    high: Location { x: 0.5, y: 0.0, z: 1.0 },
  },
})

test "a list has only whole numbers, and ranges that run forward" {
  list =
    each(",1", "1,,2", "1..", "..1", "1...2", "1..2..3", "-1..-2", "--1", "-", "+1", "1.0", "a")
  expect parse("part groups {list}") is none
}

test "a part has one of four forms" {
  rest = each(
    "all 1",
    "groups",
    "groups 1 2",
    "groups 1 box",
    "groups box 0 0 0 1 1 1",
    "box 0 0 0 1 1 1 1",
    "box 0 0 0 1 1 1 groups 1",
    "box 0 0 0 1 1 inf",
    "box 0 0 0 1 1 1e999",
  )
  expect parse("part {rest}") is none
}
