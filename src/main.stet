// The provenance command. This is the only module that reads or prints anything.
import cli
import io
import ./custody { YearSpan }
import ./custody_rows
import ./dates { Year }
import ./documents { Record, Refusal }
import ./timelines { Timeline }
import ./writer

// Turns prose histories of an artwork's ownership into timelines, and back. In the prose, a
// semicolon is a direct transfer and a period is a possible gap, as in:
// Mrs. A. B. Lee, Paris, c. 1901-1910? (gift); "Ray & Co.". Cy Dow, by 1950.
// With no FILE, or with -, it reads standard input.
data Options { command: Command }

type Command =
  | parse(files: List<cli.FileOrDash>)  // read paragraphs of prose, and print timelines as JSON
  | write(files: List<cli.FileOrDash>)  // read timelines as JSON, and print paragraphs of prose
  | custody(Screening)  // read prose, and list transfers, gaps and doubts from FROM to TO

data Screening { from: YearOperand, to: YearOperand, files: List<cli.FileOrDash> }
  where from.year <= to.year, "FROM can't be later than TO"

Options is cli.Cli { command as "COMMAND" }
Screening is cli.Cli { from as "FROM", to as "TO", files as "FILE" }

// A year as prose writes it. A plain number would also take "+1933" and "0933".
data YearOperand { year: Year }

YearOperand is Shown {
  fn text(self) -> Text { "{@year}" }
}

YearOperand is FromText {
  misfit = "must be a year from 100 to 9999"

  fn read(text: Str) -> YearOperand? {
    year = try Year.of(try text.to_int())
    if text == "{year}" { YearOperand { year } } else { none }
  }
}

const exit_mistake: u8 = 1
const exit_unreadable: u8 = 2
const exit_output_lost: u8 = 3

const stdin_name = "<stdin>"

// Goes through every file even after a mistake, so that one run reports them all.
fn read_files<T: documents.Item + Owned>(files: [cli.FileOrDash]) -> List<T> {
  claim if succeeds { documents.read never failed }

  if files.is_empty() { return documents.read<T>(stdin_name, io.read_stdin()) }

  var all = List<T>(), messages = List<Text>()
  for file in files {
    // A refusal always leaves a message behind, so none is forgotten.
    invariant if messages.is_empty() { documents.read never failed }

    name = if file.path() is none { stdin_name } else { file.text() }
    bytes = io.reader_or_stdin(file.path()).read_all()
    all.append(documents.read<T>(name, bytes) catch refusal {
      messages.extend(refusal.messages)
      continue
    })
  }

  if not messages.is_empty() { fail Refusal { messages } }
  all
}

fn convert(command: Command) -> Text {
  // One faulty paragraph or file is enough to refuse them all.
  claim if succeeds { documents.read never failed }

  match command {
    :parse(files) => timelines.to_json(documents.timelines_of(read_files<Record>(files)))
    :write(files) => read_files<Timeline>(files)
      .map(timeline => writer.write_paragraph(timeline) + "\n")
      .join("\n")
    :custody(screening) => {
      span = YearSpan { from: screening.from.year, to: screening.to.year }
      custody_rows.table_of(read_files<Record>(screening.files), span)
    }
  }
}

fn main() -> u8 {
  // Nothing is printed as a result unless all of the input was converted.
  claim before io.with_stdout(_) { convert returned _ }
  claim never uses Stdout except [io.with_stdout, cli.read, cli.report]

  options = cli.read<Options>("provenance") catch e { return cli.report(e) }
  output = convert(options.command) catch e {
    return match e {
      Refusal(refusal) => {
        for message in refusal.messages { io.print_error(message) }
        exit_mistake
      }
      io.Error(reason) => io.report(exit_unreadable, "provenance: {reason}")
    }
  }

  io.with_stdout(add => add(output)) catch e {
    return io.report(exit_output_lost, "provenance: the output is incomplete: {e}")
  }

  0
}
