// Finds what a reply was answering.
import ./archive { Archive, quoted_in_one_way, quotes }
import ./comments { Comment }
import ./decisions { Decision }
import ./nicknames { Nicknames }
import ./record { Reading }
import ./rules { fit }

pub type Doubt =
  | tie             // Several comments fit in full.
  | wrong_nickname  // One or more have the quoted text, but their authors didn't have the nickname.
  | same_time       // One comment fits, but it has the reply's own timestamp.
  | no_match        // No comment has the quoted text, so the parent may have been deleted.

// Comments are given by their positions in the archive. A decided reply keeps the doubt and the
// candidates that it had. If its parent had been found, that's the one candidate, with no doubt.
pub type Parent =
  | found(at: Size)
  | uncertain(doubt: Doubt, candidates: List<Size>)
  | decided(decision: Decision, doubt: Doubt?, candidates: List<Size>)

pub fn Parent.doubt_and_candidates(self) -> (Doubt?, List<Size>) {
  match self {
    :found(at) => (none, [at])
    :uncertain(doubt, candidates) => (doubt, candidates)
    :decided(_, doubt, candidates) => (doubt, candidates)
  }
}

// `reading` is where the record is cut. It's none if nothing was pasted, which only a decision of
// `plain` can say. An output takes its text from `Node.pasted` and `Node.words`.
pub data Reply { reading: Reading?, parent: Parent }

// Returns none if the comment at this position isn't a reply.
pub fn recover(archive: Archive, nicknames: Nicknames, reply_at: Size) -> Reply? {
  require reply_at < archive.comments.size
  claim rules.is_recovered(result, archive.comments, nicknames, reply_at)
  claim if result is some(reply) {
    rules.is_faithful(reply, archive.comments, archive.comments[reply_at])
  }

  readings = record.readings(archive.comments[reply_at].text)
  if readings.is_empty() { return none }
  choose(archive, nicknames, reply_at, readings)
}

fn choose(archive: Archive, nicknames: Nicknames, reply_at: Size, readings: [Reading]) -> Reply {
  require reply_at < archive.comments.size, not readings.is_empty()
  spec stored = archive.comments[reply_at]
  spec fits = rules.fits_for(archive.comments, nicknames, reply_at)
  proved require record.are_all_readings(readings, stored.text)
  claim result.reading is some(cut) and readings.has(cut) and result.parent is not :decided(_, _, _)
  claim rules.is_faithful(result, archive.comments, stored)
  claim rules.takes_only_fit(result.parent, fits, archive.comments, stored)
  claim rules.marks_ties(result.parent, fits)
  claim rules.gives_true_doubt(result.parent, fits, archive.comments, stored)
  claim rules.keeps_words(result, archive.comments, stored)
  claim rules.cuts_at_a_candidate(result, archive.comments)
  claim rules.keeps_words_if_nothing_fits(result, stored)

  best = best_matches(archive, nicknames, reply_at, readings)

  // If several comments fit, or none does, the shortest quotation takes none of the author's words.
  first = best.min_by(each => each.reading_at)
    else return Reply { reading: readings[0], parent: :uncertain(:no_match, []) }

  positions = best.map(each => each.at)
  prove every at in positions { at < fits.size and fits[at] == first.fit() }
  prove every at in 0..fits.size { fits[at] <= first.fit() }
  prove every at in 0..fits.size { positions.has(at) == (fits[at] == first.fit()) }
  prove every each in best {
    every reading: Reading {
      if reading.is_reading_of(stored.text) and quotes(reading, archive.comments[each.at]) {
        reading == readings[each.reading_at]
      }
    }
  } by {
    quoted_in_one_way(stored.text, archive.comments[each.at], readings[each.reading_at])
  }

  prove every each in best {
    readings[first.reading_at].words.ends_with(readings[each.reading_at].words)
  }

  parent: Parent = if positions.any(at => at != first.at) {
    :uncertain(if first.has_nickname { :tie } else { :wrong_nickname }, positions)
  } else if not first.has_nickname {
    :uncertain(:wrong_nickname, [first.at])
  } else if archive.comments[first.at].posted == archive.comments[reply_at].posted {
    :uncertain(:same_time, [first.at])
  } else {
    :found(first.at)
  }

  Reply { reading: readings[first.reading_at], parent }
}

// A comment that one of a reply's readings quotes.
data Match { at: Size, reading_at: Size, has_nickname: Bool }

spec fn Match.is_quoted(self, comments: [Comment], readings: [Reading]) -> Bool {
  @reading_at < readings.size
    and @at < comments.size
    and quotes(readings[@reading_at], comments[@at])
}

spec fn Match.fit(self) -> Int {
  if @has_nickname { 2 } else { 1 }
}

// The comments that fit at least by their quotation, or with `needs_nickname`, by both.
fn matches(
  archive: Archive,
  nicknames: Nicknames,
  reply_at: Size,
  readings: [Reading],
  needs_nickname: Bool,
) -> List<Match> {
  require reply_at < archive.comments.size
  proved require record.are_all_readings(readings, archive.comments[reply_at].text)
  spec level = if needs_nickname { 2 } else { 1 }
  claim every each in result {
    each.is_quoted(archive.comments, readings)
      and each.fit() == level
      and level <= fit(archive.comments, nicknames, reply_at, each.at)
  }

  claim every at in 0..archive.comments.size {
    fit(archive.comments, nicknames, reply_at, at) < level or any each in result { each.at == at }
  }

  reply = archive.comments[reply_at]
  var found = List<Match>()
  for reading_at, reading in readings {
    invariant every done in 0..reading_at {
      every at, comment in archive.comments {
        if at != reply_at
            and comment.answer == reply.answer
            and comment.posted <= reply.posted
            and quotes(readings[done], comment)
            and (not needs_nickname
              or nicknames.had(
                comment.author,
                readings[done].nickname,
                comment.posted,
                reply.posted,
              )) {
          found.has(Match { at, reading_at: done, has_nickname: needs_nickname })
        }
      }
    }

    quoted = if needs_nickname {
      holders = nicknames.holders_of(reading.nickname) else continue
      archive.quoted_among(reply.answer, reading, holders)
    } else {
      archive.quoted_by(reply.answer, reading)
    }

    found.append(quoted.filter_map(at => {
      comment = archive.comments[at]
      if at == reply_at or comment.posted > reply.posted { return none }
      if needs_nickname
          and not nicknames.was_called(
            comment.author, reading.nickname, comment.posted, reply.posted,
          ) {
        return none
      }

      some(Match { at, reading_at, has_nickname: needs_nickname })
    }))
  }

  found
}

// Only a nickname makes one match better than another. Being more recent doesn't.
fn best_matches(
  archive: Archive,
  nicknames: Nicknames,
  reply_at: Size,
  readings: [Reading],
) -> List<Match> {
  require reply_at < archive.comments.size
  proved require record.are_all_readings(readings, archive.comments[reply_at].text)
  claim every each in result {
    each.is_quoted(archive.comments, readings)
      and each.fit() == fit(archive.comments, nicknames, reply_at, each.at)
  }

  claim every at in 0..archive.comments.size {
    best = if result.is_empty() { 0 } else { result[0].fit() }
    own = fit(archive.comments, nicknames, reply_at, at)
    own <= best and result.any(each => each.at == at) == (own == best and own > 0)
  }

  named = matches(archive, nicknames, reply_at, readings, needs_nickname: true)
  if not named.is_empty() { return named }
  matches(archive, nicknames, reply_at, readings, needs_nickname: false)
}
