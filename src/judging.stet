// Judges the rows of a decisions file against the export, once their cells have been read.
part proofs/judging

import ./comments { Comment }
import ./decisions { Instruction }
import ./record
import ./refusals { InvalidRow, Problem, Refused }
import ./rules

// The two cells of a row that matter, as they were written.
pub data Entry { line_number: Int, reply: Text, parent: Text }

// Whether a row says this about the reply at position `at`.
pub spec fn Entry.says(self, at: Size, instruction: Instruction, comments: [Comment]) -> Bool {
  is_id_of(@reply, at, comments) and spells(@parent, instruction, comments)
}

pub spec fn spells(cell: [u8], instruction: Instruction, comments: [Comment]) -> Bool {
  match instruction {
    :exactly(:answered(at)) => is_id_of(cell, at, comments)
    :exactly(:lost) => cell == "lost"
    :exactly(:plain) => cell == "plain"
    :latest => cell == "latest"
  }
}

pub spec fn is_id_of(cell: [u8], at: Size, comments: [Comment]) -> Bool {
  at < comments.size and cell == signed_decimal(comments[at].id)
}

// Whether the rows that have a parent are just these instructions, once each.
pub spec fn are_written(
  instructions: Map<Size, Instruction>,
  entries: [Entry],
  comments: [Comment],
) -> Bool {
  (every entry in entries {
    entry.parent.is_empty()
      or any at, instruction in instructions { entry.says(at, instruction, comments) }
  })
    and (every at, instruction in instructions {
      any entry in entries { entry.says(at, instruction, comments) }
    })
    and every j in 0..entries.size {
      every i in 0..j {
        entries[i].parent.is_empty()
          or entries[j].parent.is_empty()
          or entries[i].reply != entries[j].reply
      }
    }
}

spec fn Entry.could_be_true(self, comments: [Comment]) -> Bool {
  any at: Size {
    any instruction: Instruction {
      @says(at, instruction, comments) and rules.can_follow(instruction, comments, comments[at])
    }
  }
}

// A row with a parent is refused if it can't be true, or if one above it that can has its reply.
spec fn is_refused(entry: Entry, above: [Entry], comments: [Comment]) -> Bool {
  not entry.parent.is_empty()
    and (not entry.could_be_true(comments)
      or any other in above { other.reply == entry.reply and other.could_be_true(comments) })
}

spec fn refused_lines(entries: [Entry], comments: [Comment]) -> [Int] {
  claim every index, entry in entries {
    if is_refused(entry, entries[..index], comments) { result.has(entry.line_number) }
  }

  last = entries.last() else return []
  above = entries[..entries.size - 1]
  refused_lines(above, comments)
    + if is_refused(last, above, comments) { [last.line_number] } else { [] }
}

// Returns each instruction by the position of its reply.
pub fn resolve(entries: [Entry], comments: [Comment]) -> Map<Size, Instruction> fails Refused {
  claim if succeeds { rules.are_possible(result, comments) }
  claim if succeeds { are_written(result, entries, comments) }

  // Rows that could all be true are never refused, or read as anything else.
  claim every meant: Map<Size, Instruction> {
    if comments.all_distinct(comment => comment.id)
        and rules.are_possible(meant, comments)
        and are_written(meant, entries, comments) {
      succeeds and result == meant
    }
  }

  // The rows that are named are just those that are refused, in order.
  spec lines = refused_lines(entries, comments)
  claim if comments.all_distinct(comment => comment.id) {
    succeeds == lines.is_empty()
      and if fails Refused { rows } { rows.map(row => row.line_number) == lines }
  }

  positions = index_by_id(comments)
  var instructions = Map<Size, Instruction>(), refused = List<InvalidRow>()
  for index, entry in entries {
    invariant rules.are_possible(instructions, comments)
    invariant if refused.is_empty() { are_written(instructions, entries[..index], comments) }
    invariant every at, _ in instructions { positions.get(comments[at].id) == at }
    invariant if comments.all_distinct(comment => comment.id) {
      refused.map(row => row.line_number) == refused_lines(entries[..index], comments)
    }

    invariant if comments.all_distinct(comment => comment.id) {
      every at in 0..comments.size {
        instructions.has(at) == any other in entries[..index] {
          is_id_of(other.reply, at, comments) and other.could_be_true(comments)
        }
      }
    }

    if entry.parent.is_empty() { continue }
    line_number = entry.line_number

    (at, instruction) = instruction_in(entry, positions, comments) catch problem {
      refused.push(InvalidRow { line_number, problem })
      continue
    }

    if instructions.has(at) {
      refused.push(InvalidRow { line_number, problem: :already_decided(comments[at].id) })
    } else {
      instructions[at] = instruction
    }
  }

  if not refused.is_empty() { fail Refused { rows: refused } }
  instructions
}

spec fn is_index_of(positions: Map<Int, Size>, comments: [Comment]) -> Bool {
  (every comment in comments { positions.has(comment.id) })
    and every id, at in positions { at < comments.size and comments[at].id == id }
}

fn index_by_id(comments: [Comment]) -> Map<Int, Size> {
  claim is_index_of(result, comments)

  var positions = Map<Int, Size>()
  for at, comment in comments { positions[comment.id] = at }
  positions
}

// Returns the position of an entry's reply, and what's to be done with it.
fn instruction_in(
  entry: Entry,
  positions: Map<Int, Size>,
  comments: [Comment],
) -> (Size, Instruction) {
  proved require is_index_of(positions, comments)
  claim if succeeds {
    entry.says(result.0, result.1, comments)
      and positions.get(comments[result.0].id) == result.0
      and rules.can_follow(result.1, comments, comments[result.0])
  }

  claim every at: Size {
    every meant: Instruction {
      if comments.all_distinct(comment => comment.id)
          and entry.says(at, meant, comments)
          and rules.can_follow(meant, comments, comments[at]) {
        succeeds and result == (at, meant)
      }
    }
  }

  reply_id = id_in(entry.reply) else fail Problem.bad_reply(entry.reply)
  reply_at = positions.get(reply_id) else fail Problem.unknown_id(reply_id)
  reply = comments[reply_at]
  if record.readings(reply.text).is_empty() { fail Problem.not_a_reply(reply_id) }
  if entry.parent == "lost" { return (reply_at, :exactly(:lost)) }
  if entry.parent == "plain" { return (reply_at, :exactly(:plain)) }
  if entry.parent == "latest" { return (reply_at, :latest) }

  parent_id = id_in(entry.parent) else fail Problem.bad_parent(entry.parent)
  parent_at = positions.get(parent_id) else fail Problem.unknown_id(parent_id)
  parent = comments[parent_at]
  if parent.answer != reply.answer { fail Problem.other_answer(reply_id, parent_id) }
  if parent.posted >= reply.posted { fail Problem.not_earlier(reply_id, parent_id) }
  (reply_at, :exactly(:answered(parent_at)))
}

// An id has one spelling, which is the one that's printed.
fn id_in(cell: Str) -> Int? {
  claim every id: Int { (result == id) == (cell == signed_decimal(id)) }

  id = try cell.to_int()
  if cell == "{id}" { id } else { none }
}
