# Notes

## Open questions
None.

## Rules that must always hold
1. A reply's parent is always an earlier comment under the same answer, around a leap second too,
   and whatever the decisions file says. One that `latest` picks is among the reply's candidates.
2. When two comments fit a quotation equally well, the reply is marked uncertain and lists both. Its
   doubt is `tie` only if they fit by nickname too.
3. Each author's own words survive character for character: `pasted` plus `words` is the record,
   whatever the decisions file says. In a `no_match` reply, or one decided as `lost`, `words` ends
   with all that the author wrote after the site's quotation, whatever the lost comment said. In a
   comment that's decided as `plain`, `words` is the whole record.
4. Nobody is shown answering the wrong comment, so long as the right one is in the export as it was
   when quoted, its author's nicknames are in the table, and no decision says otherwise.
5. Every comment appears in the trees exactly once, whatever the decisions file says.
6. The comparison reports every field on which the old reader and the new one differ.
7. A decision changes only its own reply. Every other comment keeps its kind, parent, doubt,
   candidates and words.
8. Giving the worksheet back unedited yields the same trees as the decisions that it was made with.
9. A decision, by `latest` too, never passes for a finding. The reply is marked as decided, and keeps
   its doubt and candidates. The outline hides its quotation only if its parent fits, by nickname too.
10. Deleting just the refused rows that a run names leaves a decisions file that's accepted.

## Other rules
Finding a parent:
- The old Python module defines the format, so a record is a reply only if its writer could have
  made it. One whose quotation is too long or never closes is an ordinary comment, as is one in the
  second style with a full-width character in its nickname or quotation.
- Only the nickname makes one comment fit better than another, and all that its author held in the
  time between count equally. An author who isn't in the table had no nickname.
- At the moment of a change, both nicknames count. Two changes at the same moment both count, until
  the next, and the outline shows the one that the table lists first.
- A comment with the reply's own timestamp can make a tie, though it can't be the parent.
- If candidates disagree on where the quotation ends, the shortest is taken, so `words` may begin
  with some of the quotation.

Reading the files:
- A damaged line, a repeated id or text that isn't Unicode fails the run before anything is printed.
- A CSV file is damaged if it isn't valid CSV, if its header hasn't each column that's used exactly
  once, or if a row has more or fewer cells than the header. Other columns may share a name, and
  they're ignored, as unknown fields in the export are.
- A nickname isn't empty, and has no `「`, straight double quote of either width, or line feed.
- A time in the table may also have some spellings that RFC 3339 lacks, such as
  `2015-06-30 12:00:00 UTC`. In the table and the export, a 60th second is refused unless it ends
  June or December in UTC.
- In the decisions file, an id is written just as the program prints it, and `lost`, `latest` and
  `plain` are in lower case. So `07`, `+7`, `7.0`, `#7`, `Lost` and a cell with a space in it are
  refused.
- A row with `latest` is checked even if it comes to no comment, so a second row for that reply is
  refused as "already decided".
- A refused row with several faults is named once, for the first, and its `reply` is checked first.
- `--decisions` is refused a second time even if it names the same file, but `--json` may be repeated.

Printing:
- Trees, siblings and the worksheet's rows are ordered by answer, then time, then id.
- The outline shows an author's account if the table has no nickname for them. It spells control
  characters as `\n` or `\u001b`.
- The worksheet's `choices` are the three candidates with the highest ids. They may leave out the one
  that `latest` picks, and show no author or time.
