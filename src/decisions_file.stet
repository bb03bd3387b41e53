// Reads the CSV in which an archivist says what replies answered.
import csv
import ./comments { Comment }
import ./csv_header
import ./decisions { Instruction }
import ./judging { Entry }
import ./refusals { InvalidRow }
import ./rules

// Returns each instruction by the position of its reply. A damaged file fails with its first
// damage, before any row is judged.
pub fn parse(file: Str, comments: [Comment]) -> Map<Size, Instruction> {
  claim if succeeds { rules.are_possible(result, comments) }

  judging.resolve(entries_in(file), comments)
}

// The cells are taken as they're written, so this needs no decoder, unlike the nickname table.
fn entries_in(file: Str) -> List<Entry> {
  var reader = csv.reader(file, ',')
  header: List<Text> = if next_row(edit reader) { reader.row } else { [] }
  reply_column = column_named("reply", header, reader.line)
  parent_column = column_named("parent", header, reader.line)

  var entries = List<Entry>()
  while next_row(edit reader) {
    line_number = reader.line
    if reader.row.size != header.size {
      fail InvalidRow { line_number, problem: :malformed(:wrong_cell_count) }
    }

    entries.push(Entry {
      line_number,
      reply: reader.row[reply_column],
      parent: reader.row[parent_column],
    })
  }

  entries
}

fn next_row(edit reader: csv.Reader) -> Bool {
  reader.next() catch e {
    fail InvalidRow { line_number: reader.line, problem: :malformed(e.kind) }
  }
}

fn column_named(name: Str, header: [Text], line_number: Int) -> Size {
  match csv_header.locate(name, header) {
    :once(at) => at
    :missing => fail InvalidRow { line_number, problem: :missing_column(name) }
    :repeated => fail InvalidRow { line_number, problem: :repeated_column(name) }
  }
}
