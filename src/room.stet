// A set of bits in a record.
import ./layout { Span }

pub type Room { spans: List<Span> }  // These are in order, and no two of them touch.

pub fn Room.of(spans: [Span]) -> Room {
  var merged = List<Span>()
  for span in spans.sorted_by(span => span.start) {
    if edit merged.last() is some(last) and span.start <= last.end() {
      last.bits = max(last.end(), span.end()) - last.start
    } else if span.bits > 0 {
      merged.push(span)
    }
  }

  Room { spans: merged }
}

pub fn Room.overlaps(self, span: Span) -> Bool {
  @first_past(span.start) is some(found) and found.start < span.end()
}

pub fn Room.contains(self, span: Span) -> Bool {
  @first_past(span.start) is some(found) and found.start <= span.start and span.end() <= found.end()
}

fn Room.first_past(self, bit: Int) -> Span? {
  @spans.get(@spans.partition_point(span => span.end() <= bit))
}

test "a room has just the bits of its spans" (spans: List<(u8, u8)>, bit: u8) {
  room = Room.of(spans.map(((start, bits)) => Span { start, bits }))
  covered = [Int(bit), Int(bit) + 1].count(
    at => spans.any(((start, bits)) => start <= at < Int(start) + bits)
  )
  expect room.overlaps(Span { start: bit, bits: 2 }) == (covered > 0)
  expect room.contains(Span { start: bit, bits: 2 }) == (covered == 2)
}
