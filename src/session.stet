// All that the server knows of one caller, for as long as its connection lasts.
import ./parts { Part }
import ./requests { Bookmark }
import ./stream { Stream }

// What the caller has chosen, and how far it has got in that.
pub data Session { part: Frozen<Part>, stream: Stream? = none }

pub spec fn Session.has_opened(self, before: Session, limit: Int, bookmark: Bookmark?) -> Bool {
  identical(@part, before.part)
    and @stream is some(stream)
    and is_opened_at(stream, @part.value, limit, bookmark)
}

// The stream is for the caller's part and limit, and is at the start, or else just where the
// bookmark says.
pub spec fn is_opened_at(stream: Stream, part: Part, limit: Int, bookmark: Bookmark?) -> Bool {
  stream.plan.is_for(part, limit) and match bookmark {
    none => stream.position == 0
    some(saved) => stream.position == saved.confirmed and stream.plan.id == saved.stream_id
  }
}
