// Proves that nothing inside quotes or a note can end it early, or be read as anything but content.
part of enclosures

// Wherever written content is put, and whatever comes after it, reading it gives the same content
// and stops just past its own closing mark.
pub fn reads_back(enclosure: Enclosure, earlier: [u8], content: [u8], later: [u8]) -> Bool {
  claim succeeds and result

  written = enclosure.write(content)
  source = concat([earlier, written, later])
  spec nests = is_balanced(enclosure, content, 0)
  proof reading_undoes_escaping(enclosure, content, nests, later, 0, [])

  (found, end) = enclosure.read(source, earlier.size)
  found == content and end == earlier.size + written.size
}

spec data Found { content: List<u8>, bytes_left: Int }

spec fn is_special(enclosure: Enclosure, byte: u8) -> Bool {
  byte == '\\' or byte == enclosure.open or byte == enclosure.close
}

// What's found by reading on through `rest`, having read `content` already.
spec fn reading(
  enclosure: Enclosure,
  rest: [u8],
  depth: Int,
  is_escaped: Bool,
  content: [u8],
) -> Found? {
  byte = rest.first() else return none
  if is_escaped and not is_special(enclosure, byte) { return none }
  if is_escaped {
    return reading(enclosure, rest[1..], depth, false, content + [byte])
  }

  if byte == '\\' { return reading(enclosure, rest[1..], depth, true, content) }
  if byte == enclosure.close and depth == 0 { return Found { content, bytes_left: rest.size - 1 } }
  reading(enclosure, rest[1..], depth + depth_change(enclosure, byte), false, content + [byte])
}

spec fn depth_change(enclosure: Enclosure, byte: u8) -> Int {
  if byte == enclosure.close { -1 } else if byte == enclosure.open { 1 } else { 0 }
}

spec fn is_balanced(enclosure: Enclosure, rest: [u8], depth: Int) -> Bool {
  byte = rest.first() else return depth == 0
  if byte == enclosure.close and depth == 0 { return false }
  is_balanced(enclosure, rest[1..], depth + depth_change(enclosure, byte))
}

spec fn needs_escape(enclosure: Enclosure, byte: u8, nests: Bool) -> Bool {
  if nests { byte == '\\' } else { is_special(enclosure, byte) }
}

spec fn escaped(enclosure: Enclosure, content: [u8], nests: Bool) -> [u8] {
  byte = content.first() else return []
  rest = escaped(enclosure, content[1..], nests)
  if needs_escape(enclosure, byte, nests) { ['\\', byte] + rest } else { [byte] + rest }
}

proof fn reading_undoes_escaping(
  enclosure: Enclosure,
  content: [u8],
  nests: Bool,
  later: [u8],
  depth: Int,
  done: [u8],
) {
  require if nests { is_balanced(enclosure, content, depth) } else { depth == 0 }
  claim reading(
    enclosure,
    escaped(enclosure, content, nests) + [enclosure.close] + later,
    depth,
    false,
    done,
  ) == Found { content: done + content, bytes_left: later.size }

  if content.first() is some(byte) {
    next_depth = if nests { depth + depth_change(enclosure, byte) } else { 0 }
    reading_undoes_escaping(enclosure, content[1..], nests, later, next_depth, done + [byte])
  }
}
