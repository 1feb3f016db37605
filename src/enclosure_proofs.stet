// Proves that nothing inside quotes or a note can end it early, or be read as anything but content.
part of enclosures

pub spec fn enclosed_bytes(enclosure: Enclosure, content: [u8]) -> [u8] {
  opaque

  claim result.size >= 2
    and result[0] == enclosure.open
    and result[result.size - 1] == enclosure.close

  [enclosure.open]
    + escaped(enclosure, content, is_balanced(enclosure, content, 0))
    + [enclosure.close]
}

spec data Found { content: List<u8>, bytes_left: Int }

spec fn is_special(enclosure: Enclosure, byte: u8) -> Bool {
  byte == '\\' or byte == enclosure.open or byte == enclosure.close
}

// What's found by reading on through `rest`, having read `content` already.
spec fn reading(
  enclosure: Enclosure,
  rest: [u8],
  depth: Int,
  is_escaped: Bool,
  content: [u8],
) -> Found? {
  claim if result is some(found) { 0 <= found.bytes_left < rest.size }

  byte = rest.first() else return none
  if is_escaped and not is_special(enclosure, byte) { return none }
  if is_escaped {
    return reading(enclosure, rest[1..], depth, false, content + [byte])
  }

  if byte == '\\' { return reading(enclosure, rest[1..], depth, true, content) }
  if byte == enclosure.close and depth == 0 { return Found { content, bytes_left: rest.size - 1 } }
  reading(enclosure, rest[1..], depth + depth_change(enclosure, byte), false, content + [byte])
}

spec fn depth_change(enclosure: Enclosure, byte: u8) -> Int {
  if byte == enclosure.close { -1 } else if byte == enclosure.open { 1 } else { 0 }
}

spec fn is_balanced(enclosure: Enclosure, rest: [u8], depth: Int) -> Bool {
  byte = rest.first() else return depth == 0
  if byte == enclosure.close and depth == 0 { return false }
  is_balanced(enclosure, rest[1..], depth + depth_change(enclosure, byte))
}

spec fn needs_escape(enclosure: Enclosure, byte: u8, nests: Bool) -> Bool {
  if nests { byte == '\\' } else { is_special(enclosure, byte) }
}

spec fn escaped(enclosure: Enclosure, content: [u8], nests: Bool) -> [u8] {
  byte = content.first() else return []
  rest = escaped(enclosure, content[1..], nests)
  if needs_escape(enclosure, byte, nests) { ['\\', byte] + rest } else { [byte] + rest }
}

proof fn reading_undoes_escaping(
  enclosure: Enclosure,
  content: [u8],
  nests: Bool,
  later: [u8],
  depth: Int,
  done: [u8],
) {
  require if nests { is_balanced(enclosure, content, depth) } else { depth == 0 }
  claim reading(
    enclosure,
    escaped(enclosure, content, nests) + [enclosure.close] + later,
    depth,
    false,
    done,
  ) == Found { content: done + content, bytes_left: later.size }

  if content.first() is some(byte) {
    next_depth = if nests { depth + depth_change(enclosure, byte) } else { 0 }
    reading_undoes_escaping(enclosure, content[1..], nests, later, next_depth, done + [byte])
  }
}

proof fn is_found(enclosure: Enclosure, source: [u8], content: [u8]) {
  spec size = enclosed_bytes(enclosure, content).size
  claim if source.starts_with(enclosed_bytes(enclosure, content)) {
    reading(enclosure, source[1..], 0, false, [])
      == Found { content, bytes_left: source.size - size }
  }

  if source.starts_with(enclosed_bytes(enclosure, content)) {
    nests = is_balanced(enclosure, content, 0)
    reading_undoes_escaping(enclosure, content, nests, source[size..], 0, [])
  }
}

// The size of the enclosure that `rest` begins with, or of all of `rest` if that's faulty.
pub spec fn extent(enclosure: Enclosure, rest: [u8]) -> Int {
  require rest.size > 0
  claim 1 <= result <= rest.size

  found = reading(enclosure, rest[1..], 0, false, []) else return rest.size
  rest.size - found.bytes_left
}

pub proof fn extent_of_enclosed(enclosure: Enclosure, content: [u8], later: [u8]) {
  spec written = enclosed_bytes(enclosure, content)
  claim extent(enclosure, written + later) == written.size

  is_found(enclosure, written + later, content)
}

pub proof fn enclosing_keeps_a_line(enclosure: Enclosure, content: [u8]) {
  require is_line(content)
  claim wording.is_piece(enclosed_bytes(enclosure, content))

  escaping_keeps_a_line(enclosure, content, is_balanced(enclosure, content, 0))
}

proof fn escaping_keeps_a_line(enclosure: Enclosure, content: [u8], nests: Bool) {
  require is_line(content)

  spec written = escaped(enclosure, content, nests)
  claim is_line(written)
  claim if written.size > 0 and written[0] >= 128 { content.size > 0 and written[0] == content[0] }
  claim if written.size > 1 and written[0] >= 128 and written[1] >= 128 {
    content.size > 1 and written[1] == content[1]
  }

  if content.size > 0 { escaping_keeps_a_line(enclosure, content[1..], nests) }
}
