// Arranges comments into conversations.
import ./archive { Archive }
import ./comments { Comment }
import ./decisions { Decision, Instruction }
import ./nicknames { Nicknames }
import ./parents { Reply }
import ./rules
import ./walk { Place, hangs_from }

// The comment at position `at` in the archive, which has `depth` comments above it in its tree.
pub data Node { at: Size, depth: Size, reply: Reply? }

pub spec fn Node.is_faithful(self, comments: [Comment]) -> Bool {
  @at < comments.size
    and if @reply is some(reply) { rules.is_faithful(reply, comments, comments[@at]) }
}

pub spec fn Node.decision(self) -> Decision? { rules.decision_of(@reply) }

// What the site put in front of the author's words, if anything.
pub fn Node.pasted(self) -> Text { @reply?.reading.map(reading => reading.pasted()) else "" }

// What the author wrote. Every output of the trees takes the words from here.
pub fn Node.words(self, comments: [Comment]) -> Str {
  claim if @is_faithful(comments) {
    rules.are_words_of(result, @reply, comments[@at]) and @pasted() + result == comments[@at].text
  }

  if @reply is some(reply) and reply.reading is some(cut) { cut.words } else { comments[@at].text }
}

spec fn places_of(nodes: [Node]) -> [Place] {
  nodes.map(node => Place { at: node.at, depth: node.depth })
}

// Returns the trees in reading order: answer by answer, with each comment followed by its replies,
// oldest first. A reply that's uncertain, or decided as lost or plain, starts a tree of its own.
pub fn rebuild(
  archive: Archive,
  nicknames: Nicknames,
  instructions: Map<Size, Instruction> = Map(),
) -> List<Node> {
  proved require rules.are_possible(instructions, archive.comments)
  claim every node in result { node.is_faithful(archive.comments) }
  claim every node in result {
    node.decision() is not none
      or rules.is_recovered(node.reply, archive.comments, nicknames, node.at)
  }

  // A decision changes its own reply, and no other.
  claim every node in result {
    rules.is_settled(
      node.reply,
      parents.recover(archive, nicknames, node.at),
      node.decision(),
      archive.comments,
      archive.comments[node.at],
    )
  }

  claim every node in result {
    rules.follows(
      node.decision(),
      parents.recover(archive, nicknames, node.at),
      instructions.get(node.at),
      archive.comments,
      archive.comments[node.at],
    )
  }

  // Every comment appears exactly once.
  claim every at in 0..archive.comments.size { result.count(node => node.at == at) == 1 }
  claim result.all_distinct(node => node.at)

  // A reply is one level below its parent, which is the nearest comment above it that's less deep.
  // Any other comment is at the top level.
  claim every index, node in result {
    hangs_from(places_of(result), index, parent_in_tree(node.reply), node.depth)
  }

  comments = archive.comments
  var replies =
    List.filled_by(comments.size, at => decisions.settle(archive, nicknames, instructions, at))
  var order: List<Size> = List.filled_by(comments.size, at => at)
  order.sort_by(at => (comments[at].answer, comments[at].posted, comments[at].id))

  spec recovered = replies
  links = replies.map(reply => parent_in_tree(reply))
  places = walk.depth_first(links, order)
  prove every at in 0..comments.size { walk.visits(places, at) == 1 } by {
    is_reached(comments, links, places, at)
  }

  var nodes = List<Node>()
  for index, place in places {
    invariant nodes.size == index and replies.size == comments.size
    invariant every done in 0..index {
      nodes[done].at == places[done].at
        and nodes[done].depth == places[done].depth
        and nodes[done].reply == recovered[places[done].at]
    }

    invariant every later in index..places.size {
      replies[places[later].at] == recovered[places[later].at]
    }

    nodes.push(Node { at: place.at, depth: place.depth, reply: replies[place.at].take() })
  }

  prove places_of(nodes) == places
  nodes
}

// The comment that a reply goes under, whether it was found, decided or guessed by `latest`.
fn parent_in_tree(reply: Reply?) -> Size? {
  claim every at: Size {
    (result == at)
      == (reply?.parent == :found(at)
        or reply?.parent is some(:decided(decision, _, _)) and decision == :answered(at))
  }

  if reply?.parent is some(:found(at) | :decided(:answered(at), _, _)) { at } else { none }
}

// The harm that a guess must never do. It never passes for a finding, and never puts a reply under
// a comment that isn't among the candidates shown with it, or that it couldn't have answered.
pub proof fn latest_is_a_marked_candidate(
  archive: Archive,
  nicknames: Nicknames,
  instructions: Map<Size, Instruction>,
) {
  comments = archive.comments

  require rules.are_possible(instructions, comments)

  claim every node in rebuild(archive, nicknames, instructions) {
    if instructions.get(node.at) == :latest {
      match node.reply?.parent {
        some(:decided(:answered(at), _, candidates)) => candidates.has(at)
          and comments[at].answer == comments[node.at].answer
          and comments[at].posted < comments[node.at].posted
        some(:uncertain(_, _)) => node.reply == parents.recover(archive, nicknames, node.at)
        else => false
      }
    }
  }
}

// Parents are earlier, so there's no cycle for the walk to miss.
proof fn is_reached(comments: [Comment], links: [Size?], places: [Place], at: Int) {
  require links.size == comments.size, 0 <= at < comments.size
  require every child, link in links {
    if link is some(parent) {
      parent < links.size and comments[parent].posted < comments[child].posted
    }
  }

  require every child, link in links { walk.visits(places, child) == walk.due(places, link) }
  decreases comments[at].posted.micros() + (1 << 63)
  claim walk.visits(places, at) == 1

  if links[at] is some(parent) { is_reached(comments, links, places, parent) }
}
