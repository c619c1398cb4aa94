// Sends requests to a scene's server, and picks its replies apart.
import server/scenarios { write_bytes }

// Sends a line on the named connection, which stays open, and returns the reply.
pub fn send(connection: Str, line: Str) -> Text {
  write_bytes(connection, "{line}\n", 1s).bytes().utf8_lossy()
}

// The ids on the reply's lines of this kind, such as "point".
pub fn ids_in(reply: Str, kind: Str) -> List<Int> {
  reply.lines().filter_map(line => (try line.strip_prefix("{kind} ")).cut(' ').0.to_int())
}

pub fn ids_from(first: Int, last: Int) -> List<Int> {
  List.filled_by(last - first + 1, i => first + i)
}

// Chooses a part, and returns the ids of the elements that its stream has, lowest first.
pub fn elements_of(choice: Str) -> List<Int> {
  ids_in(send("a", "part {choice}\nstart 99\nnext 0 99"), "element").sorted()
}
