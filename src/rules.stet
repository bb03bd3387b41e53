// What it means to recover a reply, and to settle one by a decision. These are the terms that the
// claims use, and none of them runs.
import ./archive { quotes }
import ./comments { Comment }
import ./decisions { Decision, Instruction }
import ./nicknames { Nicknames }
import ./parents { Doubt, Parent, Reply }
import ./record { Reading }

// Whether `recovered` is all that it should be for the comment at `reply_at`, with no decision.
pub spec fn is_recovered(
  recovered: Reply?,
  comments: [Comment],
  nicknames: Nicknames,
  reply_at: Int,
) -> Bool {
  opaque
  stored = comments.get(reply_at) else return false
  reply = recovered else return every reading: Reading { not reading.is_reading_of(stored.text) }
  fits = fits_for(comments, nicknames, reply_at)
  reply.reading is some(cut)
    and cut.is_reading_of(stored.text)
    and reply.parent is not :decided(_, _, _)
    and is_faithful(reply, comments, stored)
    and takes_only_fit(reply.parent, fits, comments, stored)
    and marks_ties(reply.parent, fits)
    and gives_true_doubt(reply.parent, fits, comments, stored)
    and keeps_words(reply, comments, stored)
    and cuts_at_a_candidate(reply, comments)
    and keeps_words_if_nothing_fits(reply, stored)
}

// How well the comment at `at` fits a reply: 2 if the quotation and the nickname do, 1 if only the
// quotation does, and otherwise 0.
pub spec fn fit(comments: [Comment], nicknames: Nicknames, reply_at: Int, at: Int) -> Int {
  claim 0 <= result <= 2

  reply = comments.get(reply_at) else return 0
  comment = comments.get(at) else return 0
  if at == reply_at or comment.answer != reply.answer or comment.posted > reply.posted { return 0 }
  fits_quotation = any reading: Reading {
    reading.is_reading_of(reply.text) and quotes(reading, comment)
  }

  fits_both = any reading: Reading {
    reading.is_reading_of(reply.text)
      and quotes(reading, comment)
      and nicknames.had(comment.author, reading.nickname, comment.posted, reply.posted)
  }

  if fits_both { 2 } else if fits_quotation { 1 } else { 0 }
}

pub spec fn fits_for(comments: [Comment], nicknames: Nicknames, reply_at: Int) -> [Int] {
  range_list(0, comments.size).map(at => fit(comments, nicknames, reply_at, at))
}

// No character of the record is lost or changed, only a plain comment is left uncut, and a parent
// is an earlier comment under the same answer.
pub spec fn is_faithful(reply: Reply, comments: [Comment], stored: Comment) -> Bool {
  (if reply.reading is some(cut) { cut.spells(stored.text) })
    and (reply.reading is none) == (decision_of(reply) == :plain)
    and match reply.parent {
      :found(at) => could_be_parent(at, comments, stored)
      :uncertain(_, _) => true
      :decided(decision, _, _) => is_possible(decision, comments, stored)
    }
}

// An ordinary comment's words are its whole record, and so are those of one that's decided as
// plain. Any other reply's are what follows its cut.
pub spec fn are_words_of(words: [u8], reply: Reply?, stored: Comment) -> Bool {
  if reply is none or decision_of(reply) == :plain { return words == stored.text }
  reply?.reading is some(cut) and words == cut.words
}

spec fn could_be_parent(at: Size, comments: [Comment], stored: Comment) -> Bool {
  at < comments.size
    and comments[at].answer == stored.answer
    and comments[at].posted < stored.posted
}

pub spec fn is_possible(decision: Decision, comments: [Comment], stored: Comment) -> Bool {
  if decision is :answered(at) { could_be_parent(at, comments, stored) }
}

// Whether an instruction is about a reply, and any decision in it could be true of that reply.
pub spec fn can_follow(instruction: Instruction, comments: [Comment], stored: Comment) -> Bool {
  is_reply(stored)
    and if instruction is :exactly(decision) { is_possible(decision, comments, stored) }
}

// The same for each of these, which are given by the positions of their replies.
pub spec fn are_possible(instructions: Map<Size, Instruction>, comments: [Comment]) -> Bool {
  every at, instruction in instructions {
    at < comments.size and can_follow(instruction, comments, comments[at])
  }
}

pub spec fn is_reply(stored: Comment) -> Bool {
  any reading: Reading { reading.is_reading_of(stored.text) }
}

pub spec fn decision_of(reply: Reply?) -> Decision? {
  if reply?.parent is some(:decided(decision, _, _)) { decision } else { none }
}

// Whether `settled` is what was recovered, changed only as a decision about it should change it.
pub spec fn is_settled(
  settled: Reply?,
  recovered: Reply?,
  decision: Decision?,
  comments: [Comment],
  stored: Comment,
) -> Bool {
  made = decision else return settled == recovered
  settled is some(reply)
    and recovered is some(finding)
    and is_decided(reply, finding.parent, made, comments, stored)
}

// Whether a decision is just what an instruction comes to. There's none without one.
pub spec fn follows(
  decision: Decision?,
  recovered: Reply?,
  instruction: Instruction?,
  comments: [Comment],
  stored: Comment,
) -> Bool {
  given = instruction else return decision is none
  recovered is some(finding) and comes_to(given, decision, finding.parent, comments, stored)
}

// A decision is taken as it's written. `latest` comes to the most recent of the candidates that are
// earlier than the reply, and then the highest id. It comes to nothing only if there are none.
pub spec fn comes_to(
  instruction: Instruction,
  outcome: Decision?,
  finding: Parent,
  comments: [Comment],
  stored: Comment,
) -> Bool {
  if instruction is :exactly(decision) { return outcome == decision }
  match outcome {
    some(:answered(at)) => at < comments.size
      and names(finding, at)
      and comments[at].posted < stored.posted
      and every other_at, other in comments {
        if names(finding, other_at) and other.posted < stored.posted {
          other.posted < comments[at].posted
            or other.posted == comments[at].posted and other.id <= comments[at].id
        }
      }
    some(:lost | :plain) => false
    none => every at, comment in comments {
      not names(finding, at) or comment.posted >= stored.posted
    }
  }
}

// A decision never passes for a finding: the reply is marked as decided, and still says what was
// found without it.
pub spec fn is_decided(
  reply: Reply,
  finding: Parent,
  decision: Decision,
  comments: [Comment],
  stored: Comment,
) -> Bool {
  :decided(shown, doubt, candidates) = reply.parent else return false
  shown == decision
    and (if finding is :found(at) { doubt is none and candidates == [at] })
    and (if finding is :uncertain(reason, fitting) { doubt == reason and candidates == fitting })
    and cuts_as_decided(reply.reading, decision, comments, stored)
}

// A plain comment isn't cut at all. Otherwise the cut is after the decided parent's quotation,
// whatever the nickname. If the record has no such quotation, the words end with all that the
// author wrote, however the site came to write it.
pub spec fn cuts_as_decided(
  reading: Reading?,
  decision: Decision,
  comments: [Comment],
  stored: Comment,
) -> Bool {
  if decision is :plain { return reading is none }
  cut = reading else return false
  cut.is_reading_of(stored.text) and every written: Reading {
    if written.is_reading_of(stored.text) {
      if quotes_decided(written, decision, comments) {
        cut == written
      } else {
        quotes_decided(cut, decision, comments) or cut.words.ends_with(written.words)
      }
    }
  }
}

spec fn quotes_decided(reading: Reading, decision: Decision, comments: [Comment]) -> Bool {
  decision is :answered(at) and at < comments.size and quotes(reading, comments[at])
}

// A comment is the parent exactly when it's earlier, and it alone fits in full.
pub spec fn takes_only_fit(
  parent: Parent,
  fits: [Int],
  comments: [Comment],
  stored: Comment,
) -> Bool {
  every at, comment in comments {
    (parent is :found(found) and found == at)
      == (comment.posted < stored.posted and is_only_fit(fits, at, 2))
  }
}

// If two comments fit equally well, and none fits better, the reply is uncertain between them.
// It's a tie only if they fit by nickname too.
pub spec fn marks_ties(parent: Parent, fits: [Int]) -> Bool {
  every a in 0..fits.size {
    every b in 0..a {
      if is_best_fit(fits, a) and is_best_fit(fits, b) {
        parent is :uncertain(doubt, candidates)
          and candidates.has(a)
          and candidates.has(b)
          and doubt == if fits[a] == 2 { Doubt.tie } else { Doubt.wrong_nickname }
      }
    }
  }
}

// An uncertain reply's candidates are the comments that fit best, and its reason is true.
pub spec fn gives_true_doubt(
  parent: Parent,
  fits: [Int],
  comments: [Comment],
  stored: Comment,
) -> Bool {
  :uncertain(doubt, candidates) = parent else return true
  (every at in candidates { at < comments.size and is_best_fit(fits, at) })
    and (every at in 0..fits.size {
      if is_best_fit(fits, at) { candidates.has(at) }
    })
    and match doubt {
      :tie => candidates.any(at => at != candidates[0]) and candidates.all(at => fits[at] == 2)
      :wrong_nickname => not candidates.is_empty()
        and candidates.all(at => fits[at] == 1)
        and (candidates.size == 1 or candidates.any(at => at != candidates[0]))
      :same_time =>
        candidates is [at] and is_only_fit(fits, at, 2) and comments[at].posted == stored.posted
      :no_match => candidates.is_empty()
    }
}

// The author's words begin just after the quotation of the parent, or of the only candidate. With
// several candidates they lack nothing, whichever was quoted.
pub spec fn keeps_words(reply: Reply, comments: [Comment], stored: Comment) -> Bool {
  every at, comment in comments {
    if names(reply.parent, at) {
      every reading: Reading {
        if reading.is_reading_of(stored.text) and quotes(reading, comment) {
          if reply.parent is :uncertain(_, candidates) and candidates.size > 1 {
            lacks_no_words(reply, reading)
          } else {
            reply.reading == reading
          }
        }
      }
    }
  }
}

// Unless nothing fits, what's cut off is a quotation of the parent or of a candidate.
pub spec fn cuts_at_a_candidate(reply: Reply, comments: [Comment]) -> Bool {
  reply.parent is :uncertain(:no_match, _)
    or any at, comment in comments { names(reply.parent, at) and cuts_after(reply, comment) }
}

// A lost comment may have said anything. So however the site came to write this record, the words
// end with all that the author wrote.
pub spec fn keeps_words_if_nothing_fits(reply: Reply, stored: Comment) -> Bool {
  if reply.parent is :uncertain(:no_match, _) {
    every written: Reading {
      if written.is_reading_of(stored.text) { lacks_no_words(reply, written) }
    }
  }
}

// Whether what's cut off is a quotation of this comment.
spec fn cuts_after(reply: Reply, comment: Comment) -> Bool {
  reply.reading is some(cut) and quotes(cut, comment)
}

// Whether what follows the cut ends with all that the author wrote, if the site stored `written`.
spec fn lacks_no_words(reply: Reply, written: Reading) -> Bool {
  reply.reading is some(cut) and cut.words.ends_with(written.words)
}

// Whether the comment at `at` is the parent or a candidate.
spec fn names(parent: Parent, at: Int) -> Bool {
  match parent {
    :found(found) => found == at
    :uncertain(_, candidates) | :decided(_, _, candidates) => candidates.has(at)
  }
}

pub spec fn is_best_fit(fits: [Int], at: Int) -> Bool {
  0 <= at < fits.size and fits[at] > 0 and every other in 0..fits.size { fits[other] <= fits[at] }
}

spec fn is_only_fit(fits: [Int], at: Int, level: Int) -> Bool {
  0 <= at < fits.size
    and fits[at] == level
    and every other in 0..fits.size { other == at or fits[other] < level }
}

// The harm that must never happen. Say that someone really answered the comment at `at`, and the
// site stored `written`. Then they're never shown answering anyone else, and lose none of their
// words.
pub proof fn nobody_is_misplaced(
  recovered: Reply?,
  comments: [Comment],
  nicknames: Nicknames,
  reply_at: Size,
  at: Size,
  written: Reading,
) {
  require reply_at < comments.size, at < comments.size, at != reply_at
  require is_recovered(recovered, comments, nicknames, reply_at)
  require comments[at].answer == comments[reply_at].answer,
    comments[at].posted <= comments[reply_at].posted
  require written.is_reading_of(comments[reply_at].text), quotes(written, comments[at])
  require nicknames.had(
    comments[at].author,
    written.nickname,
    comments[at].posted,
    comments[reply_at].posted,
  )
  claim recovered is some(reply) and match reply.parent {
    :found(found) => found == at and reply.reading?.words == written.words
    :uncertain(_, candidates) => candidates.has(at) and lacks_no_words(reply, written)
    :decided(_, _, _) => false
  }

  unfold is_recovered(recovered, comments, nicknames, reply_at)
  prove fits_for(comments, nicknames, reply_at)[at] == 2
}

// The same harm, from a decision. If it's right, or says `lost` or `plain`, the author loses none
// of their words. Nor do they if it names a comment that the record doesn't quote.
pub proof fn right_decision_keeps_words(
  reply: Reply,
  finding: Parent,
  decision: Decision,
  comments: [Comment],
  stored: Comment,
  written: Reading,
  words: [u8],
) {
  require is_decided(reply, finding, decision, comments, stored), written.is_reading_of(stored.text)
  require are_words_of(words, reply, stored)
  claim if decision is :answered(at) and at < comments.size and quotes(written, comments[at]) {
    words == written.words
  }

  claim words.ends_with(written.words)
    or decision is :answered(at) and at < comments.size and cuts_after(reply, comments[at])
}
