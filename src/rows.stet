// Writes the trees for a program, with a line of JSON for each comment.
import json { Json }
import ./comments { Comment }
import ./parents { Doubt }
import ./trees { Node }

pub type Kind = comment | reply | uncertain

// Comments are given by their ids.
pub data Row is Json {
  id: Int,
  answer: Int,
  author: Text,
  kind: Kind = :comment,
  parent: Int? = none,
  doubt: Doubt? = none,
  candidates: List<Int>? = none,
  pasted: Text = "",
  words: Text,
}

pub fn render(nodes: [Node], comments: [Comment]) -> Text {
  proved require every node in nodes { node.is_faithful(comments) }

  nodes.map(node => json.encode(row_of(node, comments)) + "\n").join("")
}

fn row_of(node: Node, comments: [Comment]) -> Row {
  proved require node.is_faithful(comments)
  spec stored = comments[node.at]
  claim result.id == stored.id and result.pasted + result.words == stored.text
  claim if result.parent is some(id) {
    any parent in comments {
      parent.id == id and parent.answer == stored.answer and parent.posted < stored.posted
    }
  }

  claim if node.reply?.parent is some(:uncertain(_, _)) {
    result.kind == :uncertain and result.parent is none
  }

  comment = comments[node.at]
  var row = Row {
    id: comment.id,
    answer: comment.answer,
    author: comment.author,
    words: comment.text,
  }

  reply = node.reply else return row
  row.pasted = reply.reading.pasted()
  row.words = reply.reading.words
  match reply.parent {
    :found(at) => Row { ..row, kind: :reply, parent: comments[at].id }
    :uncertain(doubt, positions) => {
      candidates = positions.map(at => comments[at].id).sorted()
      Row { ..row, kind: :uncertain, doubt, candidates }
    }
  }
}
