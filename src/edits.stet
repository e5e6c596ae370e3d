// Replaces some spans of a claim's text, and leaves the rest as it is.
import ./tokens { Span }

pub data Edit { span: Span, text: Text }

// Whether each edit is inside `text`, and starts no sooner than the one before it ends.
pub spec fn are_in_order(text: [u8], changes: [Edit]) -> Bool {
  every at, change in changes {
    end_of(changes[..at]) <= change.span.start <= change.span.end <= text.size
  }
}

// `text` with each edit's span replaced by the edit's text.
pub spec fn applied(text: [u8], changes: [Edit]) -> [u8] {
  edited_start(text, changes) + between(text, end_of(changes), text.size)
}

// The same, as far as the end of the last edit.
spec fn edited_start(text: [u8], changes: [Edit]) -> [u8] {
  last = changes.last() else return []
  earlier = changes[..changes.size - 1]
  edited_start(text, earlier) + between(text, end_of(earlier), last.span.start) + last.text.bytes
}

spec fn end_of(changes: [Edit]) -> Int { changes.last()?.span.end else 0 }

spec fn between(text: [u8], start: Int, end: Int) -> [u8] {
  if 0 <= start <= end <= text.size { text[start..end] } else { [] }
}

pub fn apply(text: Str, changes: [Edit]) -> Text {
  claim are_in_order(text, changes) and result.bytes == applied(text, changes)

  var edited = "", copied_to = 0
  for at, change in changes {
    invariant copied_to == end_of(changes[..at])
      and edited.bytes == edited_start(text, changes[..at])

    edited.add(text[copied_to..change.span.start])
    edited.add(change.text)
    copied_to = change.span.end
  }

  edited + text[copied_to..]
}
