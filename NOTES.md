# Notes

## Open questions
- **What did the site's records look like?** SPEC.md gives no format, so the old Python module
  defines one. A real export has to be checked against it, above all for the length of a quotation.
- **Which nickname did the site paste?** We take it to be the one on the replier's page, which may
  have been loaded at any time between the comment and the reply. So every nickname that the
  comment's author had in that time fits equally well.
- **Is a comment with the same timestamp as a reply earlier?** We say no, so it's never the parent.
  But it might have been, so if it fits as well as any other, the reply is uncertain.
- **Is a reply sure if its real parent may have been deleted?** We say yes, if just one comment fits.
  But one person's replies to a long comment all begin alike, so if one is deleted, its replies go to
  another. Only a list of the deleted comments could show that.
- **Could an author who isn't in the table have had the nickname?** We say no, so their comment loses
  to one whose author is known to have had it. The alternative is to call that a tie.
- **Should the first style match in either width?** It does, though the old writer narrows only the
  second. So `好！` and `好!` tie, and a reply to 阿Ｑ's lost `同意` goes to 阿Q's. Exact matching would
  settle both, but would lose parents if a real export has had its widths changed.
- **Should the outline escape a backslash?** It doesn't, so `C:\new` looks as if it had a line break.
  Escaping would make it exact, but would double every backslash that was typed.

## Rules that must always hold
1. A reply's parent is always an earlier comment under the same answer, around a leap second too.
2. When two comments fit a quotation equally well, the reply is marked uncertain and lists both. Its
   doubt is `tie` only if they fit by nickname too.
3. Each author's own words survive character for character.
4. Nobody is shown answering the wrong comment, so long as the right one is in the export and its
   author's nicknames are in the table.
5. Every comment appears in the trees exactly once.
6. The comparison reports every field on which the old reader and the new one differ.

## Other rules
- A record is a reply only if the old writer could have made it. One whose quotation is too long or
  never closes is an ordinary comment, as is one in the second style with a full-width character in
  its nickname or quotation. One that a person typed in the site's format is a reply.
- A nickname isn't empty, and has no `「`, straight double quote of either width, or line feed.
- A comment whose author had the nickname fits better than one whose author didn't. Nothing else
  breaks a tie.
- At the moment of a change, both nicknames count. Two changes at the same moment both count, until
  the next, and the outline shows the one that the table lists first.
- If candidates disagree on where the quotation ends, the shortest is taken, so `words` may begin
  with some of the quotation, but lacks nothing.
- Trees are ordered by answer, then time, then id. An uncertain reply starts its own tree, and keeps
  its replies.
- The outline shows an author's latest nickname, or their account if the table has none. It spells
  control characters as `\n` or `\u001b`, and stops indenting at 20 levels.
- A damaged line, a repeated id or text that isn't Unicode fails the run before anything is printed.
  Unknown fields and columns are ignored.
