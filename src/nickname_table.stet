// Reads the CSV of nickname changes.
import csv
import format { Levels, Reader, Writer }
import system
import ./csv_header
import ./leap_seconds
import ./nicknames { Change, Nickname, Nicknames }

data Row { author: Text, since: Since, nickname: Nickname }
Row is csv.Csv

// What the library made of a time, and its cell too if that may have been a leap second.
data Since { decoded: Moment, written: Text? }

Since is csv.Csv {
  // Both come from the same cell, so the library still decides which times are valid.
  fn get_from<I: Reader of csv.In>(edit input: I, depth: Levels) -> Since? {
    decoded = try decode_cell<Moment, I>(edit input, depth)
    if not leap_seconds.could_be_one(decoded) { return Since { decoded, written: none } }
    Since { decoded, written: try input.text() }
  }

  // The trait asks for this, though no table is ever written.
  fn put_to(self, edit out: csv.Out, _depth: Levels) { out.put_time(@decoded.micros()) }
}

fn decode_cell<T: csv.Csv, I: Reader of csv.In>(edit input: I, depth: Levels) -> T? {
  T.get_from(edit input, depth)
}

fn Since.moment(self) -> Moment {
  @written.map(cell => leap_seconds.corrected(@decoded, cell)) else @decoded
}

// Repeated names are left to `refuse_repeated_columns`, and a row has no limit, not even the
// library's default of 1 MiB.
const options = csv.Options {
  header_rules: csv.HeaderRules { duplicate_names: :first },
  max_row_bytes: system.no_limit,
}

pub fn parse(file: Str) -> Nicknames {
  // Each row is kept as it was decoded, unless it's moved to just before the second that it was in.
  claim if succeeds {
    any csv.decode_with<Row>(text, _, _, _) returned rows {
      text == file and result.rows.size == rows.size and every at, row in rows {
        result.rows[at].author == row.author
          and result.rows[at].nickname == row.nickname
          and (result.rows[at].since == row.since.decoded
            or result.rows[at].since == row.since.decoded.round_down(1s) - 1us)
      }
    }
  }

  refuse_repeated_columns(file)
  decoded = csv.decode_with<Row>(file, options)
  var changes = List<Change>()
  changes.reserve(decoded.size)
  for row in take decoded {
    changes.push(Change { since: row.since.moment(), author: row.author, nickname: row.nickname })
  }

  Nicknames(changes)
}

// This reads only the header. A missing column is left to the decoder, whose message also names the
// columns that might have been meant.
fn refuse_repeated_columns(file: Str) {
  var reader = csv.reader(file, ',')
  if not reader.next() { return }
  if csv.column_names<Row>().any(name => csv_header.locate(name, reader.row) is :repeated) {
    fail csv.ParseError { line: reader.line, kind: :duplicate_column }
  }
}
