// Writes the trees for a program, with a line of JSON for each comment.
import json { Json }
import ./comments { Comment, are_ids_of, ids_of }
import ./parents { Doubt }
import ./rules
import ./text_lines
import ./trees { Node }

pub type Kind = comment | reply | uncertain | decided

// Comments are given by their ids.
pub data Line is Json {
  id: Int,
  answer: Int,
  author: Text,
  kind: Kind = :comment,
  parent: Int? = none,
  doubt: Doubt? = none,
  candidates: List<Int>? = none,
  pasted: Text,
  words: Text,
}

// Whether a line says just what was recovered for a node.
spec fn Line.describes(self, node: Node, comments: [Comment]) -> Bool {
  stored = comments.get(node.at) else return false
  (@id, @answer) == (stored.id, stored.answer)
    and @author == stored.author
    and @pasted + @words == stored.text
    and rules.are_words_of(@words, node.reply, stored)
    and match node.reply?.parent {
      none => @kind == :comment and @parent is none and @doubt is none and @candidates is none
      some(:found(at)) => @kind == :reply
        and at < comments.size
        and @parent == comments[at].id
        and @doubt is none
        and @candidates is none
      some(:uncertain(doubt, positions)) => @kind == :uncertain
        and @parent is none
        and @doubt == doubt
        and @candidates is some(ids)
        and are_ids_of(ids, positions, comments)
      some(:decided(decision, doubt, positions)) => @kind == :decided
        and match decision {
          :answered(at) => at < comments.size and @parent == comments[at].id
          :lost | :plain => @parent is none
        }
        and @doubt == doubt
        and @candidates is some(ids)
        and are_ids_of(ids, positions, comments)
    }
}

spec fn is_line_for(encoded: [u8], node: Node, comments: [Comment]) -> Bool {
  any line: Line {
    json.spells(encoded, line) and line.describes(node, comments)
  }
}

pub fn render(nodes: [Node], comments: [Comment]) -> Text {
  proved require every node in nodes { node.is_faithful(comments) }
  spec lines = result.parts('\n')

  // There's one line for each node, in order, and nothing else.
  claim lines.size == nodes.size + 1 and lines[nodes.size].is_empty()
  claim every index, node in nodes { is_line_for(lines[index], node, comments) }

  var output = ""
  for node in nodes {
    encoded = json.encode(line_of(node, comments))
    proof text_lines.one_more_line(output, encoded)
    output.add(encoded)
    output.push('\n')
  }

  output
}

fn line_of(node: Node, comments: [Comment]) -> Line {
  proved require node.is_faithful(comments)
  spec stored = comments[node.at]
  claim result.describes(node, comments)
  claim if result.parent is some(id) {
    any parent in comments {
      parent.id == id and parent.answer == stored.answer and parent.posted < stored.posted
    }
  }

  comment = comments[node.at]
  line = Line {
    id: comment.id,
    answer: comment.answer,
    author: comment.author,
    pasted: node.pasted(),
    words: node.words(comments),
  }

  reply = node.reply else return line
  match reply.parent {
    :found(at) => Line { ..line, kind: :reply, parent: comments[at].id }
    :uncertain(doubt, positions) => Line {
      ..line,
      kind: :uncertain,
      doubt,
      candidates: ids_of(positions, comments),
    }
    :decided(decision, doubt, positions) => Line {
      ..line,
      kind: :decided,
      parent: if decision is :answered(at) { comments[at].id } else { none },
      doubt,
      candidates: ids_of(positions, comments),
    }
  }
}
