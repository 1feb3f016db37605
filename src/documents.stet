// Reads whole files, of prose or of JSON, and reports their mistakes.
import ./diagnostics { Diagnostic }
import ./reader
import ./timelines { Timeline }

pub type Format = prose | json

// Each message is ready to print.
pub data Refusal { messages: List<Text> }

data Mistakes { found: List<Diagnostic> }

// Returns where each paragraph starts and ends, without the white space around it.
fn find_paragraphs(text: Str) -> List<(Size, Size)> {
  var paragraphs = List<(Size, Size)>(), line_start = 0, is_in_paragraph = false
  for line in text.split('\n') {
    has_line_feed = line_start + line.size < text.size
    size = if has_line_feed { line.trim_suffix("\r").size } else { line.size }
    is_blank = line[..size].bytes.all(byte => byte is ' ' | '\t')
    if not is_blank {
      if not is_in_paragraph { paragraphs.push((line_start, line_start)) }
      paragraphs[paragraphs.size - 1].1 = line_start + size
    }

    is_in_paragraph = not is_blank
    line_start += line.size + 1
  }

  paragraphs
}

// After a mistake, the rest of its paragraph would be guesswork, but the next one can be read.
fn read_prose(text: Str) -> List<Timeline> {
  // No faulty paragraph is passed over.
  claim if succeeds { reader.read_paragraph never failed }

  var all = List<Timeline>(), found = List<Diagnostic>()
  for (start, end) in find_paragraphs(text) {
    timeline = reader.read_paragraph(text[start..end]) catch mistake {
      found.push(Diagnostic { at: start + mistake.at, message: mistake.problem.message })
      continue
    }

    all.push(timeline)
  }

  if not found.is_empty() { fail Mistakes { found } }
  all
}

fn read_json(text: Str) -> List<Timeline> {
  timelines.from_json(text) catch e {
    // An error that has no offset is about the text as a whole.
    fail Mistakes { found: [Diagnostic { at: e.offset else 0, message: "{e}" }] }
  }
}

fn valid_utf8_size(bytes: [u8]) -> Size {
  var at = 0
  while bytes.decode_char(at) is some((_, size)) { at += size }
  at
}

pub fn read(format: Format, file_name: Str, file: [u8]) -> List<Timeline> {
  claim if succeeds { read_prose never failed and read_json never failed }

  bytes = file.strip_prefix("\u{feff}") else file
  text = bytes.utf8() else {
    found = [Diagnostic { at: valid_utf8_size(bytes), message: "this isn't UTF-8 text" }]
    fail Refusal { messages: diagnostics.render(file_name, bytes.utf8_lossy(), found) }
  }

  match format {
    :prose => read_prose(text)
    :json => read_json(text)
  } catch mistakes {
    fail Refusal { messages: diagnostics.render(file_name, text, mistakes.found) }
  }
}
