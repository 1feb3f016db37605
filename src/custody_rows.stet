// The table that `custody` prints.
import system
import ./custody { Finding, YearSpan }
import ./documents { Record }
import ./timelines { Timeline }

const header = "record\tfinding\tearliest\tlatest\towner\tnext\n"

fn year_text(year: Int?) -> Text { "{year else return ""}" }

// A name can't hold a tab or a line break, so it needs no escapes.
fn name_at(timeline: Timeline, at: Size?) -> Str { timeline.owners[at else return ""].name }

// Returns the five fields that follow `record`.
fn fields_of(timeline: Timeline, finding: Finding) -> Text {
  years = "{year_text(finding.years.earliest)}\t{year_text(finding.years.latest)}"
  names = "{name_at(timeline, finding.owner)}\t{name_at(timeline, finding.next)}"
  "{finding.kind.name}\t{years}\t{names}"
}

// Escapes a file's name as an error does, and also its tabs and line breaks, which would split a
// row. The space keeps `unquoted_line` from escaping a brace at the start.
fn escaped(source: Str) -> Text {
  "{system.unquoted_line(" {source}")}".trim_prefix(" ").replace("\t", `\x09`)
}

pub fn table_of(records: [Record], span: YearSpan) -> Text {
  var text: Text = header
  for record in records {
    source = escaped(record.source)
    for finding in custody.screen(record.timeline, span) {
      text.add("{source}\t{fields_of(record.timeline, finding)}\n")
    }
  }

  text
}
