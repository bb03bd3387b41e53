# Notes

## Open questions
None.

## Rules that must always hold
1. A reply's parent is always an earlier comment under the same answer, around a leap second too,
   and whatever the decisions file says.
2. When two comments fit a quotation equally well, the reply is marked uncertain and lists both. Its
   doubt is `tie` only if they fit by nickname too. A decision never passes for a finding: the reply
   is marked as decided, and keeps that doubt and those candidates.
3. Each author's own words survive character for character: `pasted` plus `words` is the record,
   whatever the decisions file says. In a `no_match` reply, or one decided as `lost`, `words` ends
   with all that the author wrote after the site's quotation, whatever the lost comment said.
4. Nobody is shown answering the wrong comment, so long as the right one is in the export as it was
   when quoted, its author's nicknames are in the table, and no decision says otherwise.
5. Every comment appears in the trees exactly once, whatever the decisions file says.
6. The comparison reports every field on which the old reader and the new one differ.
7. A decision changes only its own reply. Every other comment keeps its kind, parent, doubt,
   candidates and words.
8. Giving the worksheet back unedited yields the same trees as the decisions that it was made with.
9. A reply that's settled by `latest` goes under one of its own candidates, and is marked as decided.
10. A comment that's decided as `plain` has its whole record as `words`, changes no other comment,
    and stays so when the worksheet is given back.
11. The outline hides a decided reply's quotation only if its parent fits, by nickname too.
12. Deleting just the refused rows that a run names leaves a decisions file that's accepted.

## Other rules
- The old Python module defines the format, including the length of a quotation.
- A record is a reply only if the old writer could have made it. One whose quotation is too long or
  never closes is an ordinary comment, as is one in the second style with a full-width character in
  its nickname or quotation. One that a person typed in the site's format is a reply, until it's
  decided as `plain`.
- A nickname isn't empty, and has no `「`, straight double quote of either width, or line feed.
- Any nickname that a comment's author held between the comment and the reply counts, and all count
  equally, since the replier's page may have been loaded at any time in between.
- A comment whose author had the nickname fits better than one whose author didn't. Nothing else
  breaks a tie.
- An author who isn't in the table had no nickname, so their comment loses to one whose author is
  known to have had it.
- A comment with the reply's own timestamp is never its parent. If it fits as well as any other, the
  reply is uncertain.
- The only comment that fits is the parent, though the real one may have been deleted. One person's
  replies to a long comment all begin alike, so if one is deleted, its replies can go to another.
- The first style matches in either width, though the old writer narrows only the second. So `好！`
  and `好!` tie, and a reply to 阿Ｑ's lost `同意` goes to 阿Q's.
- At the moment of a change, both nicknames count. Two changes at the same moment both count, until
  the next, and the outline shows the one that the table lists first.
- If candidates disagree on where the quotation ends, the shortest is taken, so `words` may begin
  with some of the quotation, but lacks nothing if one of them is the real parent.
- Trees are ordered by answer, then time, then id. An uncertain reply, or one decided as `lost` or
  `plain`, starts its own tree, and keeps its replies.
- The outline shows an author's latest nickname, or their account if the table has none. It spells
  control characters as `\n` or `\u001b`, and stops indenting at 20 levels.
- The outline doesn't escape a backslash, so `C:\new` looks as if it had a line break.
- A time in the table may also have some spellings that RFC 3339 lacks, such as
  `2015-06-30 12:00:00 UTC`. In both files, a 60th second is refused unless it ends June or December
  in UTC.
- A damaged line, a repeated id or text that isn't Unicode fails the run before anything is printed.
  Unknown fields and columns are ignored, whatever their names. A second `author`, `since` or
  `nickname` column in the table is refused.
- In the decisions file, an id is written just as the program prints it, and `lost`, `latest` and
  `plain` are in lower case. So `07`, `+7`, `7.0`, `#7`, `Lost` and a cell with a space in it are
  refused.
- `plain` is refused for a comment that wasn't read as a reply, as `lost` is.
- `latest` is the reply's most recent candidate that's earlier than it, and the one with the highest
  id if several share that time. A parent that was found is the one candidate. The reply is then
  placed, cut and shown as if that id had been written, in the worksheet too.
- A `same_time` reply can't be put under its one candidate, by `latest` or by its id.
- If `latest` comes to no comment, the reply stays uncertain, and its `parent` in the worksheet is
  empty. The row is still checked like one with `lost`, so a second row for that reply is refused as
  "already decided".
- A row with an empty `parent` is ignored whatever its `reply` holds, so it decides nothing.
- A decisions file is damaged if it isn't valid CSV, if its header hasn't exactly one `reply` and one
  `parent`, or if a row has more or fewer cells than the header. Other columns may share a name.
- A damaged decisions file reports its first damage and nothing else, not even a refused row above
  it. A row with several faults is named once, for the first, and its `reply` is checked first.
- The worksheet's "last three candidates" are the last in its `candidates` cell, so those with the
  highest ids. They may leave out the one that `latest` picks, and show no author or time.
- `--decisions` is refused a second time even if it names the same file. `--json` may be repeated.
