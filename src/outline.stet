// Shows the trees to a person, with a line for each comment.
import ./archive { Archive }
import ./comments { Comment, ids_of }
import ./decisions { Instruction }
import ./escaping { escaped, spelled_out }
import ./nicknames { Nicknames }
import ./parents { Doubt }
import ./rules
import ./text_lines { has_whole_lines }
import ./trees { Node }

// Each line names its parent, so a long chain needn't run off the screen. The spec says 20 instead
// of using this, so that a slip in it fails the proof.
const max_indents = 20

// Whether a line shows a node's comment, at its depth and with the parent and words that it has.
spec fn is_line_for(line: [u8], node: Node, comments: [Comment], nicknames: Nicknames) -> Bool {
  comment = comments.get(node.at) else return false
  indent = repeated_byte(' ', 2 * min(node.depth + 1, 20))
  any author: Text {
    nicknames.goes_by(comment.author, author) and any rest: Text {
      shows_link_and_words(rest, node, comments)
        and line == indent + spelled_out("#" + signed_decimal(comment.id) + " " + author + rest)
    }
  }
}

spec fn shows_link_and_words(shown: [u8], node: Node, comments: [Comment]) -> Bool {
  stored = comments.get(node.at) else return false
  reply = node.reply else return shown == ": " + stored.text
  match reply.parent {
    :found(at) => at < comments.size
      and reply.reading is some(cut)
      and shown == " → #" + signed_decimal(comments[at].id) + ": " + cut.words
    :uncertain(_, _) => any why: Text { shown == " → uncertain (" + why + "): " + stored.text }
    :decided(:answered(at), doubt, candidates) => at < comments.size and any why: Text {
      link = " → #" + signed_decimal(comments[at].id)
      if candidates.has(at) and doubt != :wrong_nickname {
        reply.reading is some(cut) and shown == link + " (decided; " + why + "): " + cut.words
      } else {
        shown == link + " (decided, mismatch; " + why + "): " + stored.text
      }
    }
    :decided(:lost, _, _) => any why: Text {
      shown == " → lost (decided; " + why + "): " + stored.text
    }
    :decided(:plain, _, _) => any why: Text {
      shown == " → plain (decided; " + why + "): " + stored.text
    }
  }
}

spec fn indented_lines(output: [u8]) -> [[u8]] {
  output.parts('\n').filter(line => line.starts_with(" "))
}

pub fn render(nodes: [Node], comments: [Comment], nicknames: Nicknames) -> Text {
  proved require every node in nodes { node.is_faithful(comments) }

  // Apart from the headings, there's one line for each node, in order. So no text can forge one.
  claim indented_lines(result).size == nodes.size
  claim every index, node in nodes {
    is_line_for(indented_lines(result)[index], node, comments, nicknames)
  }

  var output = ""
  for index, node in nodes {
    invariant indented_lines(output).size == index

    comment = comments[node.at]
    if index == 0 or comments[nodes[index - 1].at].answer != comment.answer {
      add_line(edit output, "answer {comment.answer}")
    }

    add_line(edit output, line_for(node, comments, nicknames))
  }

  output
}

fn add_line(edit output: Text, line: Str) {
  proved require has_whole_lines(output), not line.has('\n')
  claim has_whole_lines(output)
  claim indented_lines(output)
    == indented_lines(old output) + if line.starts_with(" ") { [line.bytes] } else { [] }

  proof text_lines.one_more_line(output, line)
  output.add(line)
  output.push('\n')
}

fn line_for(node: Node, comments: [Comment], nicknames: Nicknames) -> Text {
  proved require node.is_faithful(comments)
  claim is_line_for(result, node, comments, nicknames)
  claim result.starts_with(" ") and not result.has('\n')

  comment = comments[node.at]
  indent = " ".repeat(2 * min(node.depth + 1, max_indents))
  author = nicknames.current(comment.author) else comment.author
  rest = link_and_words(node, comments)
  prove nicknames.goes_by(comment.author, author)
  prove indent == repeated_byte(' ', 2 * min(node.depth + 1, 20))
  indent + escaped("#{comment.id} {author}{rest}")
}

fn link_and_words(node: Node, comments: [Comment]) -> Text {
  proved require node.is_faithful(comments)
  claim shows_link_and_words(result, node, comments)

  stored = comments[node.at].text
  reply = node.reply else return ": {stored}"
  match reply.parent {
    :found(at) => " → #{comments[at].id}: {node.words(comments)}"
    :uncertain(doubt, candidates) => {
      // The quotation stays in, since it's all that shows what this reply was answering.
      " → uncertain ({explain(doubt, ids_of(candidates, comments))}): {stored}"
    }
    :decided(decision, doubt, candidates) => {
      why = explain(doubt, ids_of(candidates, comments))
      match decision {
        :answered(at) if doubt == :wrong_nickname or not candidates.has(at) =>
          " → #{comments[at].id} (decided, mismatch; {why}): {stored}"
        :answered(at) => " → #{comments[at].id} (decided; {why}): {node.words(comments)}"
        :lost => " → lost (decided; {why}): {stored}"
        :plain => " → plain (decided; {why}): {stored}"
      }
    }
  }
}

fn explain(doubt: Doubt?, candidates: [Int]) -> Text {
  ids = candidates.map(id => "#{id}").join(", ")
  reason = doubt else return "{ids} fits"
  match reason {
    :tie => "{ids} fit equally well"
    :wrong_nickname if candidates.size > 1 => "{ids} fit, but not their authors' nicknames"
    :wrong_nickname => "{ids} fits, but not its author's nickname"
    :same_time => "{ids} fits, but has the same time"
    :no_match => "no comment fits"
  }
}

// The harm that the outline must never do, which is to hide a wrong decision. Unless the decided
// parent fits, by nickname too, the line says so and shows the whole record.
pub proof fn hides_no_wrong_decision(
  archive: Archive,
  nicknames: Nicknames,
  instructions: Map<Size, Instruction>,
  node: Node,
  parent_at: Size,
  shown: [u8],
) {
  comments = archive.comments

  require rules.are_possible(instructions, comments)
  require trees.rebuild(archive, nicknames, instructions).has(node)
  require node.decision() == :answered(parent_at), shows_link_and_words(shown, node, comments)

  link = " → #" + signed_decimal(comments[parent_at].id)
  claim if rules.fit(comments, nicknames, node.at, parent_at) == 2 {
    shown.starts_with(link + " (decided; ")
  } else {
    shown.starts_with(link + " (decided, mismatch; ")
      and shown.ends_with("): " + comments[node.at].text)
  }
}
