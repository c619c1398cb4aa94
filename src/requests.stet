// Parses the lines that callers send.
must not panic

import codec

pub type PositiveSize = Size where it >= 1

// Where a caller left off: its stream's id, and how many elements it had confirmed.
pub data Bookmark { stream_id: u64, confirmed: Size }

pub type Request =
  | info
  | groups
  | start(limit: Size)
  | resume(limit: Size, bookmark: Bookmark)
  | next(confirmed: Size, count: PositiveSize)

pub fn parse(line: [u8]) -> Request? {
  match line.words().list() {
    ["info"] => :info
    ["groups"] => :groups
    ["start", limit] => :start(try parse_size(limit))
    ["resume", limit, id, confirmed] => {
      bookmark = Bookmark { stream_id: try parse_id(id), confirmed: try parse_size(confirmed) }
      :resume(try parse_size(limit), bookmark)
    }
    ["next", confirmed, count] => {
      :next(try parse_size(confirmed), try PositiveSize.of(try parse_size(count)))
    }
    else => none
  }
}

// A caller may send a huge number to mean "no limit". It counts as the largest Size, which is
// already more than any mesh has of anything.
fn parse_size(word: [u8]) -> Size? { word.parse_size_clamped() }

fn parse_id(word: [u8]) -> u64? {
  if word.size == 16 { codec.from_hex(word)?.be64(0) } else { none }
}

expect parse("resume 8 ffffffffffffffff 3")
  == :resume(8, Bookmark { stream_id: u64.max_value(), confirmed: 3 })

expect parse("resume 8 fff 3") is none
expect parse("start 0") == :start(0)
expect parse("next 12 500") == :next(12, 500)
expect parse("next 12 0") is none
expect parse("start -4") is none
expect parse("start 99999999999999999999") == :start(1 << 56)
expect parse("start 99999999999999999999x") is none
expect parse("start 4 4") is none
expect parse("") is none
