# Notes

## Open questions
None.

## Rules that must always hold
1. A reply's parent is always an earlier comment under the same answer, around a leap second too.
2. When two comments fit a quotation equally well, the reply is marked uncertain and lists both. Its
   doubt is `tie` only if they fit by nickname too.
3. Each author's own words survive character for character. In a `no_match` reply, `words` ends with
   all that the author wrote, whatever the lost comment said.
4. Nobody is shown answering the wrong comment, so long as the right one is in the export and its
   author's nicknames are in the table.
5. Every comment appears in the trees exactly once.
6. The comparison reports every field on which the old reader and the new one differ.

## Other rules
- The old Python module defines the format, including the length of a quotation.
- A record is a reply only if the old writer could have made it. One whose quotation is too long or
  never closes is an ordinary comment, as is one in the second style with a full-width character in
  its nickname or quotation. One that a person typed in the site's format is a reply.
- A nickname isn't empty, and has no `「`, straight double quote of either width, or line feed.
- Any nickname that a comment's author held between the comment and the reply counts, and all count
  equally, since the replier's page may have been loaded at any time in between.
- A comment whose author had the nickname fits better than one whose author didn't. Nothing else
  breaks a tie.
- An author who isn't in the table had no nickname, so their comment loses to one whose author is
  known to have had it.
- A comment with the reply's own timestamp is never its parent. If it fits as well as any other, the
  reply is uncertain.
- The only comment that fits is the parent, though the real one may have been deleted. One person's
  replies to a long comment all begin alike, so if one is deleted, its replies can go to another.
- The first style matches in either width, though the old writer narrows only the second. So `好！`
  and `好!` tie, and a reply to 阿Ｑ's lost `同意` goes to 阿Q's.
- At the moment of a change, both nicknames count. Two changes at the same moment both count, until
  the next, and the outline shows the one that the table lists first.
- If candidates disagree on where the quotation ends, the shortest is taken, so `words` may begin
  with some of the quotation, but lacks nothing if one of them is the real parent.
- Trees are ordered by answer, then time, then id. An uncertain reply starts its own tree, and keeps
  its replies.
- The outline shows an author's latest nickname, or their account if the table has none. It spells
  control characters as `\n` or `\u001b`, and stops indenting at 20 levels.
- The outline doesn't escape a backslash, so `C:\new` looks as if it had a line break.
- A time in the table may also have some spellings that RFC 3339 lacks, such as
  `2015-06-30 12:00:00 UTC`. In both files, a 60th second is refused unless it ends June or December
  in UTC.
- A damaged line, a repeated id or text that isn't Unicode fails the run before anything is printed.
  Unknown fields and columns are ignored.
