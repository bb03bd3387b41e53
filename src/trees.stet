// Arranges comments into conversations.
import ./archive { Archive }
import ./comments { Comment }
import ./nicknames { Nicknames }
import ./parents { Reply }
import ./rules

// The comment at position `at` in the archive, which has `depth` comments above it in its tree.
pub data Node { at: Size, depth: Size, reply: Reply? }

pub spec fn Node.is_faithful(self, comments: [Comment]) -> Bool {
  @at < comments.size
    and if @reply is some(reply) { rules.is_faithful(reply, comments, comments[@at]) }
}

// Returns the trees in reading order: answer by answer, with each comment followed by its replies,
// oldest first. An uncertain reply starts a tree of its own.
pub fn rebuild(archive: Archive, nicknames: Nicknames) -> List<Node> {
  claim every node in result { node.is_faithful(archive.comments) }

  comments = archive.comments
  var replies = List.filled_by(comments.size, at => parents.recover(archive, nicknames, at))
  var order: List<Size> = List.filled_by(comments.size, at => at)
  order.sort_by(at => (comments[at].answer, comments[at].posted, comments[at].id))

  // A chain may be too deep for recursion, so this uses a stack, which has the oldest on top.
  var pending = List<(Size, Size)>(), children = List.filled(comments.size, List<Size>())
  for at in reverse order {
    if replies[at]?.parent is some(:found(parent)) {
      children[parent].push(at)
    } else {
      pending.push((at, 0))
    }
  }

  var nodes = List<Node>()
  while pending.pop() is some((at, depth)) {
    invariant every node in nodes { node.is_faithful(comments) }
    invariant every other, waiting in replies {
      if waiting is some(reply) { rules.is_faithful(reply, comments, comments[other]) }
    }

    nodes.push(Node { at, depth, reply: replies[at].take() })
    for child in children[at] { pending.push((child, depth + 1)) }
  }

  nodes
}
