// Finds what a reply was answering.
import ./archive { Archive, quotes }
import ./comments { Comment }
import ./nicknames { Nicknames }
import ./record { Reading }

pub type Doubt =
  | tie             // Several comments fit equally well.
  | wrong_nickname  // One comment has the quoted text, but its author didn't have the nickname.
  | same_time       // One comment fits, but it has the reply's own timestamp.
  | no_match        // No comment has the quoted text, so the parent may have been deleted.

// Comments are given by their positions in the archive.
pub type Parent = found(at: Size) | uncertain(doubt: Doubt, candidates: List<Size>)

pub data Reply { reading: Reading, parent: Parent }

// No character of the record is lost or changed, and a parent is an earlier comment under the same
// answer.
pub spec fn Reply.is_faithful(self, comments: [Comment], stored: Comment) -> Bool {
  @reading.spells(stored.text)
    and if @parent is :found(at) {
      at < comments.size
        and comments[at].answer == stored.answer
        and comments[at].posted < stored.posted
    }
}

// Returns none if the comment at this position isn't a reply.
pub fn recover(archive: Archive, nicknames: Nicknames, reply_at: Size) -> Reply? {
  require reply_at < archive.comments.size
  claim if result is some(reply) {
    reply.is_faithful(archive.comments, archive.comments[reply_at])
  }

  readings = record.readings(archive.comments[reply_at].text)
  if readings.is_empty() { return none }
  choose(archive, nicknames, reply_at, readings)
}

// How well the comment at `at` fits a reply: 2 if the quotation and the nickname do, 1 if only the
// quotation does, and otherwise 0.
spec fn fit(
  archive: Archive,
  nicknames: Nicknames,
  reply_at: Int,
  readings: [Reading],
  at: Int,
) -> Int {
  reply = archive.comments.get(reply_at) else return 0
  comment = archive.comments.get(at) else return 0
  if at == reply_at or comment.answer != reply.answer or comment.posted > reply.posted { return 0 }
  fits_both = any reading in readings {
    quotes(reading, comment)
      and nicknames.had(comment.author, reading.nickname, comment.posted, reply.posted)
  }

  if fits_both { 2 } else if readings.any(reading => quotes(reading, comment)) { 1 } else { 0 }
}

fn choose(archive: Archive, nicknames: Nicknames, reply_at: Size, readings: [Reading]) -> Reply {
  require reply_at < archive.comments.size, not readings.is_empty()
  spec fits =
    range_list(0, archive.comments.size).map(at => fit(archive, nicknames, reply_at, readings, at))
  claim readings.has(result.reading)

  // The author's words begin just after the quotation of the parent.
  claim if result.parent is :found(at) {
    at < fits.size and quotes(result.reading, archive.comments[at])
  }

  // A comment is the parent exactly when it's earlier, and it alone fits in full.
  claim every at, comment in archive.comments {
    (result.parent is :found(parent) and parent == at)
      == (comment.posted < archive.comments[reply_at].posted
        and fits[at] == 2
        and every other in 0..fits.size { other == at or fits[other] < 2 })
  }

  // If two comments fit equally well, and none fits better, the reply is uncertain between them.
  claim every a in 0..fits.size {
    every b in 0..a {
      if fits[a] == fits[b]
          and fits[a] > 0
          and every other in 0..fits.size { fits[other] <= fits[a] } {
        result.parent is :uncertain(:tie, candidates) and candidates.has(a) and candidates.has(b)
      }
    }
  }

  // A comment that could be the real parent is never passed over.
  claim every at in 0..fits.size {
    if fits[at] == 2 {
      match result.parent {
        :found(parent) => parent == at
        :uncertain(_, candidates) => candidates.has(at)
      }
    }
  }

  best = best_matches(archive, nicknames, reply_at, readings)
  first = best.first()
    else return Reply { reading: record.likeliest(readings), parent: :uncertain(:no_match, []) }

  positions = best.map(each => each.at)
  prove every at in positions { at < fits.size and fits[at] == first.fit() }
  prove every at in 0..fits.size { fits[at] <= first.fit() }
  prove every at in 0..fits.size { positions.has(at) == (fits[at] == first.fit()) }
  parent: Parent = if positions.any(at => at != first.at) {
    :uncertain(:tie, positions)
  } else if not first.has_nickname {
    :uncertain(:wrong_nickname, [first.at])
  } else if archive.comments[first.at].posted == archive.comments[reply_at].posted {
    :uncertain(:same_time, [first.at])
  } else {
    :found(first.at)
  }

  // In a tie, the first match has the shortest quotation, which takes none of the author's words.
  Reply { reading: readings[first.reading_at], parent }
}

// A comment that one of a reply's readings quotes.
data Match { at: Size, reading_at: Size, has_nickname: Bool }

spec fn Match.is_quoted(self, comments: [Comment], readings: [Reading]) -> Bool {
  @reading_at < readings.size
    and @at < comments.size
    and quotes(readings[@reading_at], comments[@at])
}

spec fn Match.fit(self) -> Int {
  if @has_nickname { 2 } else { 1 }
}

fn matches(
  archive: Archive,
  nicknames: Nicknames,
  reply_at: Size,
  readings: [Reading],
) -> List<Match> {
  require reply_at < archive.comments.size
  claim every each in result {
    each.is_quoted(archive.comments, readings)
      and each.fit() <= fit(archive, nicknames, reply_at, readings, each.at)
  }

  claim every at in 0..archive.comments.size {
    best = fit(archive, nicknames, reply_at, readings, at)
    best == 0 or any each in result { each.at == at and each.fit() == best }
  }

  reply = archive.comments[reply_at]
  var found = List<Match>()
  for reading_at, reading in readings {
    invariant every done in 0..reading_at {
      every at, comment in archive.comments {
        if at != reply_at
            and comment.answer == reply.answer
            and comment.posted <= reply.posted
            and quotes(readings[done], comment) {
          found.has(Match {
            at,
            reading_at: done,
            has_nickname: nicknames.had(
              comment.author,
              readings[done].nickname,
              comment.posted,
              reply.posted,
            ),
          })
        }
      }
    }

    found.append(archive.quoted_by(reply.answer, reading).filter_map(at => {
      comment = archive.comments[at]
      if at == reply_at or comment.posted > reply.posted { return none }
      has_nickname =
        nicknames.was_called(comment.author, reading.nickname, comment.posted, reply.posted)
      some(Match { at, reading_at, has_nickname })
    }))
  }

  found
}

// Only a nickname makes one match better than another. Being more recent doesn't.
fn best_matches(
  archive: Archive,
  nicknames: Nicknames,
  reply_at: Size,
  readings: [Reading],
) -> List<Match> {
  require reply_at < archive.comments.size
  claim every each in result {
    each.is_quoted(archive.comments, readings)
      and each.fit() == fit(archive, nicknames, reply_at, readings, each.at)
  }

  claim every at in 0..archive.comments.size {
    best = if result.is_empty() { 0 } else { result[0].fit() }
    own = fit(archive, nicknames, reply_at, readings, at)
    own <= best and result.any(each => each.at == at) == (own == best and own > 0)
  }

  var found = matches(archive, nicknames, reply_at, readings)
  if found.any(each => each.has_nickname) { found.retain(each => each.has_nickname) }
  found
}
