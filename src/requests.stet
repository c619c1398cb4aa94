// Parses the lines that callers send.
must not panic

pub type PositiveSize = Size where it >= 1

pub type Request = info | start(limit: Size) | next(confirmed: Size, count: PositiveSize)

pub fn parse(line: [u8]) -> Request? {
  match line.words().list() {
    ["info"] => :info
    ["start", limit] => :start(try parse_size(limit))
    ["next", confirmed, count] => {
      :next(try parse_size(confirmed), try PositiveSize.of(try parse_size(count)))
    }
    else => none
  }
}

fn parse_size(word: [u8]) -> Size? { Size.of(try word.parse_digits(10)) }

expect parse("start 0") == :start(0)
expect parse("next 12 500") == :next(12, 500)
expect parse("next 12 0") is none
expect parse("start -4") is none
expect parse("start 99999999999999999999") is none
expect parse("start 4 4") is none
expect parse("") is none
