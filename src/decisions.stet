// The decisions file, in which an archivist says what replies answered.
import csv
import ./comments { Comment }
import ./parents { Decision }
import ./record
import ./rules

pub type Problem =
  | malformed(csv.ErrorKind)
  | missing_column(Text)
  | repeated_column(Text)
  | bad_reply(cell: Text)
  | bad_parent(cell: Text)
  | unknown_id(Int)
  | not_a_reply(Int)
  | already_decided(Int)
  | other_answer(reply: Int, parent: Int)
  | not_earlier(reply: Int, parent: Int)

// A row may have line breaks in it, and this is the line on which it begins.
pub data InvalidRow { line_number: Int, problem: Problem }

pub InvalidRow is Shown {
  fn text(self) -> LogLine {
    reason: LogLine = match @problem {
      :malformed(kind) => "{kind.message()}"
      :missing_column(name) => "there's no column {name}"
      :repeated_column(name) => "there's more than one column {name}"
      :bad_reply(cell) => "the reply has to be an id, not {cell}"
      :bad_parent(cell) => "the parent has to be an id, lost or empty, not {cell}"
      :unknown_id(id) => "there's no comment {id} in the export"
      :not_a_reply(id) => "comment {id} isn't a reply"
      :already_decided(id) => "an earlier row already decided reply {id}"
      :other_answer(reply, parent) =>
        "comment {parent} isn't under the same answer as reply {reply}"
      :not_earlier(reply, parent) => "comment {parent} isn't earlier than reply {reply}"
    }

    "line {@line_number}: {reason}"
  }
}

// The two cells of a row that matter, as they were written.
pub data Entry { line_number: Int, reply: Text, parent: Text }

// Returns each decision by the position of its reply.
pub fn parse(file: Str, comments: [Comment]) -> Map<Size, Decision> {
  claim if succeeds { rules.are_possible(result, comments) }

  resolve(entries_in(file), comments)
}

// `csv.named_reader` would refuse two columns of notes that have the same name.
fn entries_in(file: Str) -> List<Entry> {
  var reader = csv.reader(file, ',')
  header: List<Text> = if next_row(edit reader) { reader.row } else { [] }
  reply_column = column_named("reply", header, reader.line)
  parent_column = column_named("parent", header, reader.line)

  var entries = List<Entry>()
  while next_row(edit reader) {
    line_number = reader.line
    if reader.row.size != header.size {
      fail InvalidRow { line_number, problem: :malformed(:wrong_cell_count) }
    }

    entries.push(Entry {
      line_number,
      reply: reader.row[reply_column],
      parent: reader.row[parent_column],
    })
  }

  entries
}

fn next_row(edit reader: csv.Reader) -> Bool {
  reader.next() catch e {
    fail InvalidRow { line_number: reader.line, problem: :malformed(e.kind) }
  }
}

fn column_named(name: Str, header: [Text], line_number: Int) -> Size {
  column = header.find(name) else fail InvalidRow { line_number, problem: :missing_column(name) }
  if header[column + 1..].has(name) {
    fail InvalidRow { line_number, problem: :repeated_column(name) }
  }

  column
}

pub fn resolve(entries: [Entry], comments: [Comment]) -> Map<Size, Decision> {
  claim if succeeds { rules.are_possible(result, comments) }

  var positions = Map<Int, Size>()
  for at, comment in comments { positions[comment.id] = at }

  var decisions = Map<Size, Decision>()
  for entry in entries {
    if entry.parent.is_empty() { continue }
    line_number = entry.line_number

    (at, decision) = decision_in(entry, positions, comments) catch problem {
      fail InvalidRow { line_number, problem }
    }

    if decisions.has(at) {
      fail InvalidRow { line_number, problem: :already_decided(comments[at].id) }
    }

    decisions[at] = decision
  }

  decisions
}

// Returns the position of an entry's reply, and what was decided about it.
fn decision_in(entry: Entry, positions: Map<Int, Size>, comments: [Comment]) -> (Size, Decision) {
  reply_id = id_in(entry.reply) else fail Problem.bad_reply(entry.reply)
  reply_at = positions.get(reply_id) else fail Problem.unknown_id(reply_id)
  reply = comments[reply_at]
  if record.readings(reply.text).is_empty() { fail Problem.not_a_reply(reply_id) }
  if entry.parent == "lost" { return (reply_at, :lost) }

  parent_id = id_in(entry.parent) else fail Problem.bad_parent(entry.parent)
  parent_at = positions.get(parent_id) else fail Problem.unknown_id(parent_id)
  parent = comments[parent_at]
  if parent.answer != reply.answer { fail Problem.other_answer(reply_id, parent_id) }
  if parent.posted >= reply.posted { fail Problem.not_earlier(reply_id, parent_id) }
  (reply_at, :answered(parent_at))
}

// An id has one spelling, which is the one that's printed.
fn id_in(cell: Str) -> Int? {
  id = try cell.to_int()
  if cell == "{id}" { id } else { none }
}
