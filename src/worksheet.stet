// Writes the CSV that an archivist fills in, and gives back as the decisions file.
import csv
import ./comments { Comment }
import ./outline { escaped }
import ./parents { Parent }
import ./trees { Node }

const header = "reply,parent,doubt,candidates,record,choices\n"
const max_choices = 3

pub data Row {
  reply: Text,
  parent: Text,
  doubt: Text,
  candidates: Text,
  record: Text,
  choices: Text,
}

pub fn render(nodes: [Node], comments: [Comment]) -> Text {
  // Without a byte order mark, a spreadsheet wouldn't read this as UTF-8.
  var output = "\u{feff}" + header
  for row in rows(nodes, comments) {
    cells: List<Text> = [row.reply, row.parent, row.doubt, row.candidates, row.record, row.choices]
    csv.add_exact_row(edit output, cells, ',', line_ending: :lf)
  }

  output
}

// There's a row for each reply that's uncertain or decided, by answer, time and id.
pub fn rows(nodes: [Node], comments: [Comment]) -> List<Row> {
  var listed = nodes.filter(node => node.reply is some(reply) and reply.parent is not :found(_))
  listed.sort_by(node => (comments[node.at].answer, comments[node.at].posted, comments[node.at].id))
  listed.map(node => row_of(node, comments))
}

fn row_of(node: Node, comments: [Comment]) -> Row {
  stored = comments[node.at]
  reply = node.reply else panic("only replies are listed")
  (doubt, candidates) = reply.parent.doubt_and_candidates()
  by_id = candidates.sorted_by(at => comments[at].id)
  choices =
    by_id.last_items(max_choices).map(at => "#{comments[at].id} {escaped(comments[at].text)}")
  Row {
    reply: "{stored.id}",
    parent: decision_cell(reply.parent, comments),
    doubt: doubt?.name else "",
    candidates: by_id.map(at => "{comments[at].id}").join(" "),
    record: escaped(stored.text),
    choices: choices.join(" | "),
  }
}

fn decision_cell(parent: Parent, comments: [Comment]) -> Text {
  match parent {
    :decided(:answered(at), _, _) => "{comments[at].id}"
    :decided(:lost, _, _) => "lost"
    :found(_) | :uncertain(_, _) => ""
  }
}
