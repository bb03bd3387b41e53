// Writes the CSV that an archivist fills in, and gives back as the decisions file.
import csv
import ./archive { Archive }
import ./comments { Comment }
import ./decisions { Instruction }
import ./escaping { escaped }
import ./judging { Entry }
import ./nicknames { Nicknames }
import ./parents { Parent }
import ./rules
import ./trees { Node }

const header = "reply,parent,doubt,candidates,record,choices\n"
const max_choices = 3

pub data Row {
  reply: Text,
  parent: Text,
  doubt: Text,
  candidates: Text,
  record: Text,
  choices: Text,
}

// Whether a row is for this reply, which wasn't simply found, and has its decision if there is one.
spec fn Row.is_for(self, node: Node, comments: [Comment]) -> Bool {
  judging.is_id_of(@reply, node.at, comments) and match node.reply?.parent {
    some(:decided(decision, _, _)) => judging.spells(@parent, :exactly(decision), comments)
    some(:uncertain(_, _)) => @parent.is_empty()
    some(:found(_)) | none => false
  }
}

pub fn render(nodes: [Node], comments: [Comment]) -> Text {
  // Without a byte order mark, a spreadsheet wouldn't read this as UTF-8.
  var output = "\u{feff}" + header
  for row in rows(nodes, comments) {
    cells: List<Text> = [row.reply, row.parent, row.doubt, row.candidates, row.record, row.choices]
    csv.add_exact_row(edit output, cells, ',', line_ending: :lf)
  }

  output
}

// There's a row for each reply that's uncertain or decided, by answer, time and id.
pub fn rows(nodes: [Node], comments: [Comment]) -> List<Row> {
  claim every row in result {
    any node in nodes { row.is_for(node, comments) }
  }

  claim every node in nodes {
    if node.reply?.parent is some(:uncertain(_, _) | :decided(_, _, _)) {
      any row in result { row.is_for(node, comments) }
    }
  }

  claim if nodes.all_distinct(node => node.at) and comments.all_distinct(comment => comment.id) {
    result.all_distinct(row => row.reply)
  }

  var listed = nodes.filter(node => node.reply is some(reply) and reply.parent is not :found(_))
  listed.sort_by(node => (comments[node.at].answer, comments[node.at].posted, comments[node.at].id))
  prove if nodes.all_distinct(node => node.at) { listed.all_distinct(node => node.at) }
  listed.map(node => row_of(node, comments))
}

fn row_of(node: Node, comments: [Comment]) -> Row {
  claim if node.reply?.parent is not some(:found(_)) { result.is_for(node, comments) }

  stored = comments[node.at]
  reply = node.reply else panic("only replies are listed")
  (doubt, candidates) = reply.parent.doubt_and_candidates()
  by_id = candidates.sorted_by(at => comments[at].id)
  choices =
    by_id.last_items(max_choices).map(at => "#{comments[at].id} {escaped(comments[at].text)}")
  Row {
    reply: "{stored.id}",
    parent: decision_cell(reply.parent, comments),
    doubt: doubt?.name else "",
    candidates: by_id.map(at => "{comments[at].id}").join(" "),
    record: escaped(stored.text),
    choices: choices.join(" | "),
  }
}

fn decision_cell(parent: Parent, comments: [Comment]) -> Text {
  match parent {
    :decided(:answered(at), _, _) => "{comments[at].id}"
    :decided(:lost, _, _) => "lost"
    :decided(:plain, _, _) => "plain"
    :found(_) | :uncertain(_, _) => ""
  }
}

// If the worksheet's cells come back unedited, they're read as the decisions that it was made with.
// In `made`, each `latest` has become the decision that it came to, or is gone if it came to none.
pub proof fn reads_back(
  archive: Archive,
  nicknames: Nicknames,
  given: Map<Size, Instruction>,
  made: Map<Size, Instruction>,
  entries: [Entry],
) {
  nodes = trees.rebuild(archive, nicknames, given)
  sheet = rows(nodes, archive.comments)

  require archive.comments.all_distinct(comment => comment.id)
  require rules.are_possible(given, archive.comments)
  require every at, _ in made { at < archive.comments.size }
  require every node in nodes {
    match node.decision() {
      some(decision) => made.get(node.at) == :exactly(decision)
      none => not made.has(node.at)
    }
  }

  require entries.size == sheet.size and every at, entry in entries {
    entry.reply == sheet[at].reply and entry.parent == sheet[at].parent
  }

  claim (some(judging.resolve(entries, archive.comments)) catch _ { none }) == some(made)

  comments = archive.comments
  prove every at in 0..comments.size {
    any node in nodes { node.at == at }
  }

  prove every at, _ in made {
    any node in nodes { node.at == at }
  }

  prove every at, instruction in made {
    any entry in entries { entry.says(at, instruction, comments) }
  }

  prove every entry in entries {
    entry.parent.is_empty() or any at, instruction in made { entry.says(at, instruction, comments) }
  }
}
