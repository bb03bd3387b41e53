// The comments, indexed by what the site would have quoted from each.
import ./comments { Comment }
import ./record { Reading, quotation_length }
import ./width

// Whether the site, quoting this comment, would have pasted this quotation, in either width.
pub spec fn quotes(reading: Reading, comment: Comment) -> Bool {
  width.narrowed(reading.quotation) == width.narrowed(comment.text.first_chars(30))
    and reading.is_clipped == (comment.text.char_count() > 30)
}

data Excerpt { answer: Int, narrowed: List<Char>, is_clipped: Bool }

fn excerpt_of(comment: Comment) -> Excerpt {
  Excerpt {
    answer: comment.answer,
    narrowed: width.narrow(comment.text.first_chars(quotation_length)),
    is_clipped: comment.text.char_count() > quotation_length,
  }
}

pub type Archive { pub readonly comments: List<Comment>, by_excerpt: Map<Excerpt, List<Size>> }
  // The index lists every comment under its excerpt, and under no other.
  claim every at, comment in @comments {
    @by_excerpt.get(excerpt_of(comment)) is some(positions) and positions.has(at)
  }
  claim every excerpt, positions in @by_excerpt {
    every at in positions { at < @comments.size and excerpt_of(@comments[at]) == excerpt }
  }

pub fn Archive.new(take comments: List<Comment>) -> Archive {
  claim result.comments == old comments

  var archive = Archive { comments: [], by_excerpt: Map() }
  for comment in take comments { archive.add(comment) }
  archive
}

fn Archive.add(edit self, take comment: Comment) {
  @by_excerpt.get_or_insert(excerpt_of(comment), []).push(@comments.size)
  @comments.push(comment)
}

// The positions of all the comments under an answer that a reading quotes.
pub fn Archive.quoted_by(self, answer: Int, reading: Reading) -> List<Size> {
  claim every at in result { at < @comments.size }
  claim every at, comment in @comments {
    result.has(at) == (comment.answer == answer and quotes(reading, comment))
  }

  excerpt = Excerpt {
    answer,
    narrowed: width.narrow(reading.quotation),
    is_clipped: reading.is_clipped,
  }

  @by_excerpt.get(excerpt) else []
}
