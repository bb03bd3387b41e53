// Why a decisions file is refused, and the words for it.
import csv

pub type Problem =
  | malformed(csv.ErrorKind)
  | missing_column(Text)
  | repeated_column(Text)
  | bad_reply(cell: Text)
  | bad_parent(cell: Text)
  | unknown_id(Int)
  | not_a_reply(Int)
  | already_decided(Int)
  | other_answer(reply: Int, parent: Int)
  | not_earlier(reply: Int, parent: Int)

// A row may have line breaks in it, and this is the line on which it begins.
pub data InvalidRow { line_number: Int, problem: Problem }

pub InvalidRow is Shown {
  fn text(self) -> LogLine {
    reason: LogLine = match @problem {
      :malformed(kind) => "{kind.message()}"
      :missing_column(name) => "there's no column {name}"
      :repeated_column(name) => "there's more than one column {name}"
      :bad_reply(cell) => "the reply has to be an id, not {cell}"
      :bad_parent(cell) => "the parent has to be an id, lost, latest, plain or empty, not {cell}"
      :unknown_id(id) => "there's no comment {id} in the export"
      :not_a_reply(id) => "comment {id} isn't a reply"
      :already_decided(id) => "an earlier row already decided reply {id}"
      :other_answer(reply, parent) =>
        "comment {parent} isn't under the same answer as reply {reply}"
      :not_earlier(reply, parent) => "comment {parent} isn't earlier than reply {reply}"
    }

    "line {@line_number}: {reason}"
  }
}

// All the rows that can't be true, in the file's order.
pub data Refused { rows: List<InvalidRow> }
