// The comments, indexed by what the site would have quoted from each.
import ./comments { Comment }
import ./record { Reading, quotation_length }
import ./width

// Whether the site, quoting this comment, would have pasted this quotation, in either width.
// It says 30 to stay independent of `quotation_length`, which the code that it checks uses.
pub spec fn quotes(reading: Reading, comment: Comment) -> Bool {
  width.narrowed(reading.quotation) == width.narrowed(comment.text.first_chars(30))
    and reading.is_clipped == (comment.text.char_count() > 30)
}

// Only one of a record's readings can quote a given comment.
pub proof fn quoted_in_one_way(text: Str, comment: Comment, reading: Reading) {
  require reading.is_reading_of(text), quotes(reading, comment)
  claim every other: Reading {
    if other.is_reading_of(text) and quotes(other, comment) { other == reading }
  } by {
    record.length_settles_reading(text, reading, other)
  }
}

data Excerpt { answer: Int, narrowed: List<Char>, is_clipped: Bool }

fn excerpt_of(comment: Comment) -> Excerpt {
  Excerpt {
    answer: comment.answer,
    narrowed: width.narrow(comment.text.first_chars(quotation_length)),
    is_clipped: comment.text.char_count() > quotation_length,
  }
}

fn excerpt_in(reading: Reading, answer: Int) -> Excerpt {
  Excerpt { answer, narrowed: width.narrow(reading.quotation), is_clipped: reading.is_clipped }
}

pub fn is_quoted_by(comment: Comment, reading: Reading) -> Bool {
  claim result == quotes(reading, comment)

  excerpt_of(comment) == excerpt_in(reading, comment.answer)
}

pub type Archive {
  pub readonly comments: List<Comment>,
  by_excerpt: Map<Excerpt, List<Size>>,
  by_author: Map<(Size, Text), List<Size>>,  // The number is the first position with the excerpt.
}
  // The index lists every comment under its excerpt, and under no other.
  claim every at, comment in @comments {
    @by_excerpt.get(excerpt_of(comment)) is some(positions) and positions.has(at)
  }
  claim every excerpt, positions in @by_excerpt {
    positions.size > 0
      and every at in positions { at < @comments.size and excerpt_of(@comments[at]) == excerpt }
  }

  // The second index divides each of those lists by author.
  claim every _, positions in @by_excerpt {
    every at in positions {
      @by_author.get((positions[0], @comments[at].author)) is some(own) and own.has(at)
    }
  }
  claim every key, own in @by_author {
    key.0 < @comments.size and every at in own {
      at < @comments.size
        and excerpt_of(@comments[at]) == excerpt_of(@comments[key.0])
        and @comments[at].author == key.1
    }
  }

pub fn Archive.new(take comments: List<Comment>) -> Archive {
  claim result.comments == old comments

  var archive = Archive { comments: [], by_excerpt: Map(), by_author: Map() }
  for comment in take comments { archive.add(comment) }
  archive
}

fn Archive.add(edit self, take comment: Comment) {
  claim @comments == old @comments + [old comment]

  at = @comments.size
  edit positions = @by_excerpt.get_or_insert(excerpt_of(comment), [])
  positions.push(at)
  @by_author.get_or_insert((positions[0], comment.author), []).push(at)
  @comments.push(comment)
}

// The positions of all the comments under an answer that a reading quotes.
pub fn Archive.quoted_by(self, answer: Int, reading: Reading) -> List<Size> {
  claim every at in result { at < @comments.size }
  claim every at, comment in @comments {
    result.has(at) == (comment.answer == answer and quotes(reading, comment))
  }

  @by_excerpt.get(excerpt_in(reading, answer)) else []
}

// The same, but only those that these authors wrote. Thousands of comments may begin alike, and
// thousands of authors may share a nickname, so this goes through whichever are fewer.
pub fn Archive.quoted_among(self, answer: Int, reading: Reading, authors: Set<Text>) -> List<Size> {
  claim every at in result { at < @comments.size }
  claim every at, comment in @comments {
    result.has(at)
      == (comment.answer == answer and quotes(reading, comment) and authors.has(comment.author))
  }

  positions = @by_excerpt.get(excerpt_in(reading, answer)) else return []
  if positions.size <= authors.size {
    return positions.filter(at => authors.has(@comments[at].author))
  }

  var found = List<Size>()
  for author in authors {
    invariant every at in found {
      at < @comments.size and positions.has(at) and authors.has(@comments[at].author)
    }

    invariant every at in positions {
      if authors.has(@comments[at].author) and not _rest.has(@comments[at].author) { found.has(at) }
    }

    if @by_author.get((positions[0], author)) is some(own) { found.extend(own) }
  }

  found
}
