// Reads whole files, of prose or of JSON, and reports their mistakes.
import ./diagnostics { Diagnostic }
import ./json_errors
import ./reader
import ./timelines { Timeline }

// A paragraph of prose. `source` is its file's name, a colon and the line where it begins.
pub data Record { source: Text, timeline: Timeline }

// Each message is ready to print.
pub data Refusal { messages: List<Text> }

fn refusal(file_name: Str, text: Str, found: [Diagnostic]) -> Refusal {
  Refusal { messages: diagnostics.render(file_name, text, found) }
}

data Paragraph { line: Int, start: Size, end: Size }

// Each paragraph is a run of whole lines, less the last line break. It keeps its indent, since
// `footnotes.find_cuts` takes the start of a paragraph for the start of a line.
fn find_paragraphs(text: Str) -> List<Paragraph> {
  var paragraphs = List<Paragraph>(), line_number = 0, line_start = 0, is_in_paragraph = false
  for line in text.split('\n') {
    line_number += 1
    has_line_feed = line_start + line.size < text.size
    size = if has_line_feed { line.trim_suffix("\r").size } else { line.size }
    is_blank = line[..size].bytes.all(byte => byte is ' ' | '\t')
    if not is_blank {
      if not is_in_paragraph {
        paragraphs.push(Paragraph { line: line_number, start: line_start, end: line_start })
      }

      paragraphs[paragraphs.size - 1].end = line_start + size
    }

    is_in_paragraph = not is_blank
    line_start += line.size + 1
  }

  paragraphs
}

// After a mistake, the rest of its paragraph would be guesswork, but the next one can be read.
fn read_prose(file_name: Str, text: Str) -> List<Record> {
  // No faulty paragraph is passed over.
  claim if succeeds { reader.read_paragraph never failed }

  var all = List<Record>(), found = List<Diagnostic>()
  for paragraph in find_paragraphs(text) {
    Paragraph { line, start, end } = paragraph
    timeline = reader.read_paragraph(text[start..end]) catch mistake {
      found.push(Diagnostic { at: start + mistake.at, message: mistake.problem.message })
      continue
    }

    all.push(Record { source: "{file_name}:{line}", timeline })
  }

  if not found.is_empty() { fail refusal(file_name, text, found) }
  all
}

fn read_json(file_name: Str, text: Str) -> List<Timeline> {
  claim if succeeds { timelines.from_json never failed }

  timelines.from_json(text) catch e {
    fail refusal(file_name, text, [json_errors.diagnose(text, e)])
  }
}

// What a file can be read as: prose gives Records, and JSON gives Timelines.
pub trait Item {
  read_all(file_name: Str, text: Str) -> List<Self> fails Refusal
}

pub Record is Item {
  fn read_all(file_name: Str, text: Str) -> List<Record> { read_prose(file_name, text) }
}

pub Timeline is Item {
  fn read_all(file_name: Str, text: Str) -> List<Timeline> { read_json(file_name, text) }
}

fn valid_utf8_size(bytes: [u8]) -> Size {
  var at = 0
  while bytes.decode_char(at) is some((_, size)) { at += size }
  at
}

pub fn read<T: Item>(file_name: Str, file: [u8]) -> List<T> {
  claim if succeeds { read_prose never failed and read_json never failed }

  bytes = file.strip_prefix("\u{feff}") else file
  text = bytes.utf8() else {
    found = [Diagnostic { at: valid_utf8_size(bytes), message: "this isn't UTF-8 text" }]
    fail refusal(file_name, bytes.utf8_lossy(), found)
  }

  T.read_all(file_name, text)
}

// Moves the timelines out, since a copy of them would take as much memory again.
pub fn timelines_of(take records: List<Record>) -> List<Timeline> {
  var all = List<Timeline>()
  for record in take records { all.push(take record.timeline) }
  all
}
