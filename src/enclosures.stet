// Quotes and parentheses, the delimiters that protect whatever is between them. This module alone
// decides where such text ends.
import ./mistakes { Mistake, Problem }
import ./wording { is_line, is_prose }

part enclosure_proofs

pub table Enclosure | open: u8 | close: u8 | unclosed: Problem | empty: Problem {
  quotes            | '"'      | '"'       | :unclosed_quote   | :empty_quote
  parentheses       | '('      | ')'       | :unclosed_note    | :empty_note
}

const backslash: u8 = '\\'

fn Enclosure.can_escape(self, byte: u8) -> Bool {
  byte == backslash or byte == @open or byte == @close
}

// Reads the enclosure that opens at `start`. Returns its content without the escapes, and the
// offset just past its closing delimiter. Parentheses may nest.
pub fn Enclosure.read(self, source: [u8], start: Size) -> (List<u8>, Size) {
  require start < source.size
  spec expected = reading(self, source[start + 1..], 0, false, [])
  claim succeeds == (expected is not none)
  claim if fails Mistake(mistake) { mistake.at < source.size }
  claim if succeeds {
    expected is some(found)
      and result.0 == found.content
      and result.1 == source.size - found.bytes_left
  }

  // Dropping the backslashes leaves text that's as good as the source.
  claim if succeeds and is_utf8(source) and source[start] < 128 { is_utf8(result.0) }
  claim if succeeds and is_utf8(source) and is_prose(source) { is_prose(result.0) }
  claim if succeeds {
    start < result.1 <= source.size and source[result.1 - 1] == @close
  }

  claim every original: List<u8> {
    if source[start..].starts_with(enclosed_bytes(self, original)) {
      succeeds and result.0 == original and result.1 == start + enclosed_bytes(self, original).size
    }
  } by {
    is_found(self, source[start..], original)
  }

  var content = List<u8>(), depth = 0, is_escaped = false
  for at in start + 1..source.size {
    invariant reading(self, source[at..], depth, is_escaped, content) == expected
    invariant if is_utf8(source) and source[start] < 128 { is_utf8(content + source[at..]) }
    invariant if is_utf8(source) and is_prose(source) { is_prose(content + source[at..]) }

    byte = source[at]
    if is_escaped {
      if not @can_escape(byte) { fail Mistake { at: at - 1, problem: :bad_escape } }
      is_escaped = false
    } else if byte == backslash {
      is_escaped = true
      continue
    } else if byte == @close {
      if depth == 0 { return (content, at + 1) }
      depth -= 1
    } else if byte == @open {
      depth += 1
    }

    content.push(byte)
  }

  fail Mistake { at: start, problem: @unclosed }
}

// Returns true if the delimiters in `content` all come in pairs, and so need no escapes. Quotes
// never do, since the first one would close the enclosure.
fn Enclosure.nests(self, content: [u8]) -> Bool {
  claim result == is_balanced(self, content, 0)

  var depth = 0
  for byte in content {
    if byte == @close {
      if depth == 0 { return false }
      depth -= 1
    } else if byte == @open {
      depth += 1
    }
  }

  depth == 0
}

// Returns `content` between the delimiters, with the escapes that it needs.
pub fn Enclosure.write(self, content: [u8]) -> List<u8> {
  claim result == enclosed_bytes(self, content)
  claim if is_utf8(content) { is_utf8(result) }

  nests = @nests(content)
  var written: List<u8> = [@open]
  for at, byte in content {
    invariant written + escaped(self, content[at..], nests)
      == [@open] + escaped(self, content, nests)
    invariant if is_utf8(content) { is_utf8(written + content[at..]) }

    if byte == backslash or (not nests and @can_escape(byte)) { written.push(backslash) }
    written.push(byte)
  }

  written.push(@close)
  written
}
