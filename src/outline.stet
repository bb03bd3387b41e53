// Shows the trees to a person, with a line for each comment.
import ./comments { Comment, ids_of }
import ./nicknames { Nicknames }
import ./parents { Doubt }
import ./trees { Node }

// Each line names its parent, so a long chain needn't run off the screen.
const max_indents = 20

pub fn render(nodes: [Node], comments: [Comment], nicknames: Nicknames) -> Text {
  var output = ""
  for index, node in nodes {
    comment = comments[node.at]
    if index == 0 or comments[nodes[index - 1].at].answer != comment.answer {
      output.add("answer {comment.answer}\n")
    }

    indent = "  ".repeat(min(node.depth + 1, max_indents))
    author = nicknames.current(comment.author) else comment.author
    line = "#{comment.id} {author}{link_and_words(node, comments)}"
    output.add("{indent}{escaped(line)}\n")
  }

  output
}

fn link_and_words(node: Node, comments: [Comment]) -> Text {
  stored = comments[node.at].text
  reply = node.reply else return ": {stored}"
  match reply.parent {
    :found(at) => " → #{comments[at].id}: {reply.reading.words}"
    :uncertain(doubt, candidates) => {
      // The quotation stays in, since it's all that shows what this reply was answering.
      ids = ids_of(candidates, comments).map(id => "#{id}").join(", ")
      " → uncertain ({explain(doubt, ids)}): {stored}"
    }
  }
}

fn explain(doubt: Doubt, ids: Str) -> Text {
  match doubt {
    :tie => "{ids} fit equally well"
    :wrong_nickname => "{ids} fits, but not its author's nickname"
    :same_time => "{ids} fits, but has the same time"
    :no_match => "no comment fits"
  }
}

// Spells out the characters that could break a line or control a terminal.
pub fn escaped(text: Str) -> Text {
  var shown = ""
  for char in text.chars {
    if char == '\n' {
      shown.add(`\n`)
    } else if char.is_unsafe_to_print() {
      shown.add("\\u{Int(char).hex(4)}")
    } else {
      shown.push_char(char)
    }
  }

  shown
}
