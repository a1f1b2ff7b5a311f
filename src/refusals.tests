// Short ways for the readers' tests to spoil a sample, and to see why it's refused.
import ./jump_list { BadList }
import ./xml { Malformed }

// Returns the failure's line and message, or "accepted".
pub fn why_refused<T>(read_input: fn() -> T fails Malformed | BadList) -> Text {
  _ = read_input() catch e {
    return match e {
      Malformed(bad) => "{bad.line}: {bad.message}"
      BadList(bad) => "{bad.line}: {bad.message}"
    }
  }

  "accepted"
}

// The part has to be there, or a test could pass on the sample as it was.
pub fn edited(sample: Str, part: Str, replacement: Str) -> Text {
  expect sample.contains(part)
  sample.replace(part, replacement)
}

// Replaces one byte, or with none cuts the sample short there.
pub fn damaged(sample: Str, position: u16, byte: u8?) -> List<u8> {
  var document = copy sample.bytes
  at = Int(position) % document.size
  if byte is some(new) { document[at] = new } else { document.truncate(at) }
  document
}
