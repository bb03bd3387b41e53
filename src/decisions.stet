// What an archivist may decide about a reply, and what that does to it.
//
// The instructions come from a file. decisions_file.stet reads its cells, judging.stet checks them
// against the export, and refusals.stet words what's wrong.
import ./archive { Archive, is_quoted_by, quoted_in_one_way }
import ./comments { Comment }
import ./nicknames { Nicknames }
import ./parents { Parent, Reply }
import ./record { Reading }
import ./rules { decision_of }

// What an archivist says about a reply.
pub type Decision =
  | answered(at: Size)
  | lost   // Its parent isn't in the export.
  | plain  // It only looks like a reply, and its author typed the whole record.

// What an archivist writes: a decision, or to take the reply's most recent candidate.
pub type Instruction = exactly(Decision) | latest

// Recovers the comment at position `at`, and follows any instruction about it. Returns none if it
// isn't a reply.
pub fn settle(
  archive: Archive,
  nicknames: Nicknames,
  instructions: Map<Size, Instruction>,
  at: Size,
) -> Reply? {
  require at < archive.comments.size
  proved require rules.are_possible(instructions, archive.comments)
  spec comments = archive.comments
  spec undecided = parents.recover(archive, nicknames, at)
  claim if result is some(reply) { rules.is_faithful(reply, comments, comments[at]) }
  claim decision_of(result) is not none or rules.is_recovered(result, comments, nicknames, at)
  claim rules.is_settled(result, undecided, decision_of(result), comments, comments[at])
  claim rules.follows(decision_of(result), undecided, instructions.get(at), comments, comments[at])

  recovered = try parents.recover(archive, nicknames, at)
  instruction = instructions.get(at) else return recovered
  stored = archive.comments[at]
  decision =
    decision_from(instruction, recovered.parent, archive.comments, stored) else return recovered
  decide(recovered.parent, decision, archive.comments, stored)
}

// What an instruction comes to for a reply. If it's none, the reply stays as it is.
fn decision_from(
  instruction: Instruction,
  finding: Parent,
  comments: [Comment],
  stored: Comment,
) -> Decision? {
  claim rules.comes_to(instruction, result, finding, comments, stored)

  if instruction is :exactly(decision) { return decision }

  // A candidate may have the reply's own timestamp, but a parent may not.
  (_, candidates) = finding.doubt_and_candidates()
  earlier = candidates.filter(at => comments[at].posted < stored.posted)
  latest = try earlier.max_by(at => (comments[at].posted, comments[at].id))
  :answered(latest)
}

// Settles the reply `stored`, about which `finding` is what was found.
fn decide(finding: Parent, decision: Decision, comments: [Comment], stored: Comment) -> Reply {
  proved require rules.is_reply(stored)
  proved require rules.is_possible(decision, comments, stored)
  claim rules.is_faithful(result, comments, stored)
  claim rules.is_decided(result, finding, decision, comments, stored)

  (doubt, candidates) = finding.doubt_and_candidates()
  Reply {
    reading: cut_for(decision, comments, stored),
    parent: :decided(decision, doubt, candidates),
  }
}

fn cut_for(decision: Decision, comments: [Comment], stored: Comment) -> Reading? {
  proved require rules.is_reply(stored)
  proved require rules.is_possible(decision, comments, stored)
  claim rules.cuts_as_decided(result, decision, comments, stored)

  if decision is :plain { return none }

  readings = record.readings(stored.text)
  if decision is :answered(at)
      and readings.find_where(reading => is_quoted_by(comments[at], reading)) is some(reading_at) {
    proof quoted_in_one_way(stored.text, comments[at], readings[reading_at])
    return readings[reading_at]
  }

  // With no quoted comment to go by, the shortest quotation takes none of the author's words.
  readings[0]
}
