// The decisions file, in which an archivist says what replies answered.
import csv
import ./comments { Comment }
import ./parents { Instruction }
import ./record
import ./rules

pub type Problem =
  | malformed(csv.ErrorKind)
  | missing_column(Text)
  | repeated_column(Text)
  | bad_reply(cell: Text)
  | bad_parent(cell: Text)
  | unknown_id(Int)
  | not_a_reply(Int)
  | already_decided(Int)
  | other_answer(reply: Int, parent: Int)
  | not_earlier(reply: Int, parent: Int)

// A row may have line breaks in it, and this is the line on which it begins.
pub data InvalidRow { line_number: Int, problem: Problem }

pub InvalidRow is Shown {
  fn text(self) -> LogLine {
    reason: LogLine = match @problem {
      :malformed(kind) => "{kind.message()}"
      :missing_column(name) => "there's no column {name}"
      :repeated_column(name) => "there's more than one column {name}"
      :bad_reply(cell) => "the reply has to be an id, not {cell}"
      :bad_parent(cell) => "the parent has to be an id, lost, latest, plain or empty, not {cell}"
      :unknown_id(id) => "there's no comment {id} in the export"
      :not_a_reply(id) => "comment {id} isn't a reply"
      :already_decided(id) => "an earlier row already decided reply {id}"
      :other_answer(reply, parent) =>
        "comment {parent} isn't under the same answer as reply {reply}"
      :not_earlier(reply, parent) => "comment {parent} isn't earlier than reply {reply}"
    }

    "line {@line_number}: {reason}"
  }
}

// All the rows that can't be true, in the file's order.
pub data Refused { rows: List<InvalidRow> }

// The two cells of a row that matter, as they were written.
pub data Entry { line_number: Int, reply: Text, parent: Text }

// Whether a row says this about the reply at position `at`.
pub spec fn Entry.says(self, at: Size, instruction: Instruction, comments: [Comment]) -> Bool {
  is_id_of(@reply, at, comments) and spells(@parent, instruction, comments)
}

pub spec fn spells(cell: [u8], instruction: Instruction, comments: [Comment]) -> Bool {
  match instruction {
    :exactly(:answered(at)) => is_id_of(cell, at, comments)
    :exactly(:lost) => cell == "lost"
    :exactly(:plain) => cell == "plain"
    :latest => cell == "latest"
  }
}

pub spec fn is_id_of(cell: [u8], at: Size, comments: [Comment]) -> Bool {
  at < comments.size and cell == signed_decimal(comments[at].id)
}

// Whether the rows that have a parent are just these instructions, once each.
pub spec fn are_written(
  instructions: Map<Size, Instruction>,
  entries: [Entry],
  comments: [Comment],
) -> Bool {
  (every entry in entries {
    entry.parent.is_empty()
      or any at, instruction in instructions { entry.says(at, instruction, comments) }
  })
    and (every at, instruction in instructions {
      any entry in entries { entry.says(at, instruction, comments) }
    })
    and every j in 0..entries.size {
      every i in 0..j {
        entries[i].parent.is_empty()
          or entries[j].parent.is_empty()
          or entries[i].reply != entries[j].reply
      }
    }
}

spec fn Entry.could_be_true(self, comments: [Comment]) -> Bool {
  any at: Size {
    any instruction: Instruction {
      @says(at, instruction, comments) and rules.can_follow(instruction, comments, comments[at])
    }
  }
}

// A row with a parent is refused if it can't be true, or if one above it that can has its reply.
spec fn is_refused(entry: Entry, above: [Entry], comments: [Comment]) -> Bool {
  not entry.parent.is_empty()
    and (not entry.could_be_true(comments)
      or any other in above { other.reply == entry.reply and other.could_be_true(comments) })
}

spec fn refused_lines(entries: [Entry], comments: [Comment]) -> [Int] {
  claim every index, entry in entries {
    if is_refused(entry, entries[..index], comments) { result.has(entry.line_number) }
  }

  last = entries.last() else return []
  above = entries[..entries.size - 1]
  refused_lines(above, comments)
    + if is_refused(last, above, comments) { [last.line_number] } else { [] }
}

// Returns each instruction by the position of its reply. A damaged file fails with its first
// damage, before any row is judged.
pub fn parse(file: Str, comments: [Comment]) -> Map<Size, Instruction> {
  claim if succeeds { rules.are_possible(result, comments) }

  resolve(entries_in(file), comments)
}

// `csv.named_reader` would refuse two columns of notes that have the same name.
fn entries_in(file: Str) -> List<Entry> {
  var reader = csv.reader(file, ',')
  header: List<Text> = if next_row(edit reader) { reader.row } else { [] }
  reply_column = column_named("reply", header, reader.line)
  parent_column = column_named("parent", header, reader.line)

  var entries = List<Entry>()
  while next_row(edit reader) {
    line_number = reader.line
    if reader.row.size != header.size {
      fail InvalidRow { line_number, problem: :malformed(:wrong_cell_count) }
    }

    entries.push(Entry {
      line_number,
      reply: reader.row[reply_column],
      parent: reader.row[parent_column],
    })
  }

  entries
}

fn next_row(edit reader: csv.Reader) -> Bool {
  reader.next() catch e {
    fail InvalidRow { line_number: reader.line, problem: :malformed(e.kind) }
  }
}

fn column_named(name: Str, header: [Text], line_number: Int) -> Size {
  column = header.find(name) else fail InvalidRow { line_number, problem: :missing_column(name) }
  if header[column + 1..].has(name) {
    fail InvalidRow { line_number, problem: :repeated_column(name) }
  }

  column
}

pub fn resolve(entries: [Entry], comments: [Comment]) -> Map<Size, Instruction> fails Refused {
  claim if succeeds { rules.are_possible(result, comments) }
  claim if succeeds { are_written(result, entries, comments) }

  // Rows that could all be true are never refused, or read as anything else.
  claim every meant: Map<Size, Instruction> {
    if comments.all_distinct(comment => comment.id)
        and rules.are_possible(meant, comments)
        and are_written(meant, entries, comments) {
      succeeds and result == meant
    }
  }

  // The rows that are named are just those that are refused, in order.
  spec lines = refused_lines(entries, comments)
  claim if comments.all_distinct(comment => comment.id) {
    succeeds == lines.is_empty()
      and if fails Refused { rows } { rows.map(row => row.line_number) == lines }
  }

  positions = index_by_id(comments)
  var instructions = Map<Size, Instruction>(), refused = List<InvalidRow>()
  for index, entry in entries {
    invariant rules.are_possible(instructions, comments)
    invariant if refused.is_empty() { are_written(instructions, entries[..index], comments) }
    invariant every at, _ in instructions { positions.get(comments[at].id) == at }
    invariant if comments.all_distinct(comment => comment.id) {
      refused.map(row => row.line_number) == refused_lines(entries[..index], comments)
    }

    invariant if comments.all_distinct(comment => comment.id) {
      every at in 0..comments.size {
        instructions.has(at) == any other in entries[..index] {
          is_id_of(other.reply, at, comments) and other.could_be_true(comments)
        }
      }
    }

    if entry.parent.is_empty() { continue }
    line_number = entry.line_number

    (at, instruction) = instruction_in(entry, positions, comments) catch problem {
      refused.push(InvalidRow { line_number, problem })
      continue
    }

    if instructions.has(at) {
      refused.push(InvalidRow { line_number, problem: :already_decided(comments[at].id) })
    } else {
      instructions[at] = instruction
    }
  }

  if not refused.is_empty() { fail Refused { rows: refused } }
  instructions
}

// One round of mending is enough: without the rows that a run names, the rest are accepted.
pub proof fn rest_is_accepted(entries: [Entry], comments: [Comment], rest: [Entry]) {
  require comments.all_distinct(comment => comment.id)
  require resolve(entries, comments) fails Refused { rows }
    and rest == entries.filter(entry => not rows.any(row => row.line_number == entry.line_number))
  claim resolve(rest, comments) succeeds

  lines = refused_lines(entries, comments)
  prove rest == entries.filter(entry => not lines.has(entry.line_number))
  none_is_left(entries, lines, comments)
}

proof fn none_is_left(entries: [Entry], deleted: [Int], comments: [Comment]) {
  rest = entries.filter(entry => not deleted.has(entry.line_number))

  require every index, entry in entries {
    if is_refused(entry, entries[..index], comments) { deleted.has(entry.line_number) }
  }

  claim refused_lines(rest, comments).is_empty()

  if not entries.is_empty() { none_is_left(entries[..entries.size - 1], deleted, comments) }
}

spec fn is_index_of(positions: Map<Int, Size>, comments: [Comment]) -> Bool {
  (every comment in comments { positions.has(comment.id) })
    and every id, at in positions { at < comments.size and comments[at].id == id }
}

fn index_by_id(comments: [Comment]) -> Map<Int, Size> {
  claim is_index_of(result, comments)

  var positions = Map<Int, Size>()
  for at, comment in comments { positions[comment.id] = at }
  positions
}

// Returns the position of an entry's reply, and what's to be done with it.
fn instruction_in(
  entry: Entry,
  positions: Map<Int, Size>,
  comments: [Comment],
) -> (Size, Instruction) {
  proved require is_index_of(positions, comments)
  claim if succeeds {
    entry.says(result.0, result.1, comments)
      and positions.get(comments[result.0].id) == result.0
      and rules.can_follow(result.1, comments, comments[result.0])
  }

  claim every at: Size {
    every meant: Instruction {
      if comments.all_distinct(comment => comment.id)
          and entry.says(at, meant, comments)
          and rules.can_follow(meant, comments, comments[at]) {
        succeeds and result == (at, meant)
      }
    }
  }

  reply_id = id_in(entry.reply) else fail Problem.bad_reply(entry.reply)
  reply_at = positions.get(reply_id) else fail Problem.unknown_id(reply_id)
  reply = comments[reply_at]
  if record.readings(reply.text).is_empty() { fail Problem.not_a_reply(reply_id) }
  if entry.parent == "lost" { return (reply_at, :exactly(:lost)) }
  if entry.parent == "plain" { return (reply_at, :exactly(:plain)) }
  if entry.parent == "latest" { return (reply_at, :latest) }

  parent_id = id_in(entry.parent) else fail Problem.bad_parent(entry.parent)
  parent_at = positions.get(parent_id) else fail Problem.unknown_id(parent_id)
  parent = comments[parent_at]
  if parent.answer != reply.answer { fail Problem.other_answer(reply_id, parent_id) }
  if parent.posted >= reply.posted { fail Problem.not_earlier(reply_id, parent_id) }
  (reply_at, :exactly(:answered(parent_at)))
}

// An id has one spelling, which is the one that's printed.
fn id_in(cell: Str) -> Int? {
  claim every id: Int { (result == id) == (cell == signed_decimal(id)) }

  id = try cell.to_int()
  if cell == "{id}" { id } else { none }
}
