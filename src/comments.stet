// The site's export, which has one comment on each line, in JSON.
import json { Json }
import ./leap_seconds

pub data Comment is Json {
  id: Int,
  answer: Int,
  author: Text,  // This is the account, which stays the same when its nickname changes.
  posted: Moment,
  text: Text,  // This is the record as it was stored.
}

pub type Problem = malformed(json.Error) | repeated_id(Int)
pub data InvalidLine { line_number: Int, problem: Problem }

pub InvalidLine is Shown {
  fn text(self) -> LogLine {
    match @problem {
      :malformed(reason) => "line {@line_number}: {reason}"
      :repeated_id(id) => "line {@line_number}: there's already a comment {id}"
    }
  }
}

// A damaged line fails the whole export. If it were skipped, a tie might look like a sure match.
pub fn parse(export: Str) -> List<Comment> {
  // No line is dropped, unless it's blank.
  spec lines = export.trim_prefix("\u{feff}").lines()
  claim if succeeds { result.size == lines.count(line => not line.is_blank()) }

  // The output names a comment by its id, so no two may share one.
  claim if succeeds { result.all_distinct(comment => comment.id) }

  var comments = List<Comment>(), ids = Set<Int>()
  for index, line in export.trim_prefix("\u{feff}").lines() {
    invariant comments.size == lines[..index].count(each => not each.is_blank())
    invariant comments.all_distinct(each => each.id) and every each in comments { ids.has(each.id) }

    if line.is_blank() { continue }
    line_number = index + 1

    comment = decode(line) catch e { fail InvalidLine { line_number, problem: :malformed(e) } }
    if ids.has(comment.id) {
      fail InvalidLine { line_number, problem: :repeated_id(comment.id) }
    }

    ids.add(comment.id)
    comments.push(comment)
  }

  comments
}

data WrittenTime is Json { posted: Text }

fn decode(line: Str) -> Comment {
  // A plain `decode` would turn half a surrogate pair into U+FFFD, changing an author's words.
  var comment = json.decode_strict<Comment>(line, ignores_unknown_names: true)
  if leap_seconds.could_be_one(comment.posted) {
    written = json.decode_strict<WrittenTime>(line, ignores_unknown_names: true)
    comment.posted = leap_seconds.corrected(comment.posted, written.posted)
  }

  comment
}

// Whether these are the ids of the comments at some positions, and of no others.
pub spec fn are_ids_of(ids: [Int], positions: [Size], comments: [Comment]) -> Bool {
  (every at in positions { at < comments.size and ids.has(comments[at].id) }) and every id in ids {
    any at in positions { at < comments.size and comments[at].id == id }
  }
}

pub fn ids_of(positions: [Size], comments: [Comment]) -> List<Int> {
  claim are_ids_of(result, positions, comments) and result.is_sorted()

  positions.map(at => comments[at].id).sorted()
}
