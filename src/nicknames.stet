// Who had which nickname, and when. nickname_table.stet reads the changes from their file.
import ./record
import ./width

pub type Nickname = Text
  where record.is_nickname(it), "can't be empty or hold 「, \" or a line break"

// An author took a nickname at this moment, and kept it until their next change.
pub data Change { author: Text, since: Moment, nickname: Nickname }

pub type Nicknames {
  pub readonly rows: ProofOnly<List<Change>>,
  by_author: Map<Text, List<Change>>,
  holders: Map<List<Char>, Set<Text>>,
}
  // Each row that was given is listed under its author, and nothing else is.
  claim every row in @rows {
    @by_author.get(row.author) is some(changes) and changes.has(row)
  }
  claim every author, changes in @by_author {
    every change in changes { change.author == author and @rows.has(change) }
  }

  // Each author is listed under every nickname that they ever had, narrowed.
  claim every row in @rows {
    @holders.get(width.narrow(row.nickname)) is some(authors) and authors.has(row.author)
  }

// The changes may be in any order.
pub fn Nicknames.new(take changes: List<Change>) -> Nicknames {
  claim result.rows == old changes

  var holders = Map<List<Char>, Set<Text>>()
  for change in changes {
    holders.get_or_insert(width.narrow(change.nickname), Set()).add(change.author)
  }

  // `group_by` would copy each change.
  spec given = changes
  var by_author = Map<Text, List<Change>>()
  for at, change in take changes {
    invariant every row in given[..at] { by_author.get(row.author) is some(own) and own.has(row) }

    by_author.get_or_insert(change.author, []).push(change)
  }

  Nicknames { rows: proof_only(given), by_author, holders }
}

// Whether a row is in force at a moment. At the moment of a change, both nicknames are.
spec fn Nicknames.is_in_force(self, row: Change, moment: Moment) -> Bool {
  row.since <= moment and every next in @rows {
    not (next.author == row.author and row.since < next.since < moment)
  }
}

// Whether the author had this nickname, in either width, at any moment from `start` to `end`.
pub spec fn Nicknames.had(self, author: Str, nickname: Str, start: Moment, end: Moment) -> Bool {
  any row in @rows {
    row.author == author
      and width.narrowed(row.nickname) == width.narrowed(nickname)
      and any moment: Moment { start <= moment <= end and @is_in_force(row, moment) }
  }
}

pub fn Nicknames.was_called(self, author: Str, nickname: Str, start: Moment, end: Moment) -> Bool {
  require start <= end
  claim result == @had(author, nickname, start, end)

  // If a row is in force at all in that time, it is at the first moment that it could be.
  prove every row in @rows {
    (any moment: Moment { start <= moment <= end and @is_in_force(row, moment) })
      == (row.since <= end and @is_in_force(row, max(start, row.since)))
  }

  changes = @by_author.get(author) else return false

  // The changes that count begin with the last one before `start`.
  first = changes.map(change => change.since).filter(since => since < start).max() else start
  prove every next in changes {
    (next.since < start) == (next.since <= first and first < start)
  }

  prove every change in changes {
    (first <= change.since) == @is_in_force(change, max(start, change.since))
  }

  changes.any(change => first <= change.since <= end and width.is_same(change.nickname, nickname))
}

// Everyone who ever had this nickname, in either width, or none if nobody did.
pub fn Nicknames.holders_of(self, nickname: Str) -> read Set<Text>? {
  claim every row in @rows {
    if width.narrowed(row.nickname) == width.narrowed(nickname) {
      result is some(authors) and authors.has(row.author)
    }
  }

  @holders.get(width.narrow(nickname))
}

// Whether this is the author's latest nickname, or their account if the table has none.
pub spec fn Nicknames.goes_by(self, author: Str, name: Str) -> Bool {
  if every row in @rows { row.author != author } { return name == author }
  any row in @rows {
    row.author == author
      and row.nickname == name
      and every other in @rows { other.author != author or other.since <= row.since }
  }
}

// The author's latest nickname.
pub fn Nicknames.current(self, author: Str) -> Text? {
  claim (result is none) == every row in @rows { row.author != author }
  claim if result is some(nickname) { @goes_by(author, nickname) }

  changes = try @by_author.get(author)
  changes.max_by(change => change.since)?.nickname
}
