// Finds what a reply was answering.
import ./archive { Archive }
import ./nicknames { Nicknames }
import ./record { Reading }

pub type Doubt =
  | tie             // Several comments fit equally well.
  | wrong_nickname  // One comment has the quoted text, but its author didn't have the nickname.
  | same_time       // One comment fits, but it has the reply's own timestamp.
  | no_match        // No comment has the quoted text, so the parent may have been deleted.

// Comments are given by their positions in the archive.
pub type Parent = found(at: Size) | uncertain(doubt: Doubt, candidates: List<Size>)

pub data Reply { reading: Reading, parent: Parent }

// Returns none if the comment at this position isn't a reply.
pub fn recover(archive: Archive, nicknames: Nicknames, reply_at: Size) -> Reply? {
  require reply_at < archive.comments.size

  readings = record.readings(archive.comments[reply_at].text)
  if readings.is_empty() { return none }

  best = best_of(matches(archive, nicknames, reply_at, readings))
  first = best.first()
    else return Reply { reading: record.likeliest(readings), parent: :uncertain(:no_match, []) }

  parent: Parent = if best.any(other => other.at != first.at) {
    :uncertain(:tie, best.map(each => each.at))
  } else if not first.has_nickname {
    :uncertain(:wrong_nickname, [first.at])
  } else if archive.comments[first.at].posted == archive.comments[reply_at].posted {
    :uncertain(:same_time, [first.at])
  } else {
    :found(first.at)
  }

  // In a tie, the first match has the shortest quotation, which takes none of the author's words.
  Reply { reading: readings[first.reading_at], parent }
}

// A comment that one of a reply's readings quotes.
data Match { at: Size, reading_at: Size, has_nickname: Bool }

fn matches(
  archive: Archive,
  nicknames: Nicknames,
  reply_at: Size,
  readings: [Reading],
) -> List<Match> {
  require reply_at < archive.comments.size

  reply = archive.comments[reply_at]
  var found = List<Match>()
  for reading_at, reading in readings {
    for at in archive.quoted_by(reply.answer, reading) {
      comment = archive.comments[at]
      if at == reply_at or comment.posted > reply.posted { continue }
      has_nickname =
        nicknames.was_called(comment.author, reading.nickname, comment.posted, reply.posted)
      found.push(Match { at, reading_at, has_nickname })
    }
  }

  found
}

// Only a nickname makes one match better than another. Being more recent doesn't.
fn best_of(take found: List<Match>) -> List<Match> {
  if found.any(each => each.has_nickname) { found.retain(each => each.has_nickname) }
  found
}
