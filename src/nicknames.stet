// The table of nickname changes.
import csv
import ./record
import ./width

type Nickname = Text where record.is_nickname(it), "can't be empty or hold 「, \" or a line break"

// An author took a nickname at this moment, and kept it until their next change.
pub data Change { author: Text, since: Moment, nickname: Nickname }
Change is csv.Csv

pub type Nicknames { by_author: Map<Text, List<Change>> }

// The changes may be in any order.
pub fn Nicknames.new(changes: [Change]) -> Nicknames {
  Nicknames { by_author: changes.group_by(change => change.author) }
}

pub fn Nicknames.parse(table_text: Str) -> Nicknames {
  Nicknames(csv.decode<Change>(table_text, ','))
}

// Whether the author had this nickname, in either width, at any moment from `start` to `end`.
pub spec fn Nicknames.had(self, author: Str, nickname: Str, start: Moment, end: Moment) -> Bool {
  changes = @by_author.get(author) else return false
  any change in changes {
    width.narrowed(change.nickname) == width.narrowed(nickname)
      and change.since <= end
      and every other in changes { other.since <= change.since or other.since >= start }
  }
}

pub fn Nicknames.was_called(self, author: Str, nickname: Str, start: Moment, end: Moment) -> Bool {
  claim result == @had(author, nickname, start, end)

  changes = @by_author.get(author) else return false
  changes.any(change => {
    change.since <= end
      and width.is_same(change.nickname, nickname)
      and not changes.any(next => change.since < next.since < start)
  })
}

// The author's latest nickname.
pub fn Nicknames.current(self, author: Str) -> Text? {
  changes = try @by_author.get(author)
  changes.max_by(change => change.since)?.nickname
}
