// Writes the trees for a program, with a line of JSON for each comment.
import json { Json }
import ./comments { Comment }
import ./parents { Doubt, Reply }
import ./trees { Node }

pub type Kind = comment | reply | uncertain

// Comments are given by their ids.
pub data Row is Json {
  id: Int,
  answer: Int,
  author: Text,
  kind: Kind = :comment,
  parent: Int? = none,
  doubt: Doubt? = none,
  candidates: List<Int>? = none,
  pasted: Text = "",
  words: Text,
}

pub fn render(nodes: [Node], comments: [Comment]) -> Text {
  nodes.map(node => json.encode(row_of(comments[node.at], node.reply, comments)) + "\n").join("")
}

fn row_of(comment: Comment, recovered: Reply?, comments: [Comment]) -> Row {
  var row = Row {
    id: comment.id,
    answer: comment.answer,
    author: comment.author,
    words: comment.text,
  }

  reply = recovered else return row
  row.pasted = reply.reading.pasted()
  row.words = reply.reading.words
  match reply.parent {
    :found(at) => Row { ..row, kind: :reply, parent: comments[at].id }
    :uncertain(doubt, positions) => {
      candidates = positions.map(at => comments[at].id).sorted()
      Row { ..row, kind: :uncertain, doubt, candidates }
    }
  }
}
