# Notes

## Open questions
- **What did the site's records look like?** SPEC.md gives no format, so the old Python module
  defines one. A real export has to be checked against it, above all for the length of a quotation.
- **Which nickname did the site paste?** We take it to be the one on the replier's page, which may
  have been loaded at any time between the comment and the reply. So every nickname that the
  comment's author had in that time fits equally well.
- **Is a comment with the same timestamp as a reply earlier?** We say no, so it's never the parent.
  But it might have been, so if it fits as well as any other, the reply is uncertain.

## Rules that must always hold
1. A reply's parent is always an earlier comment under the same answer.
2. When two comments fit a quotation equally well, the reply is marked uncertain.
3. Each author's own words survive character for character.
4. Nobody is shown answering the wrong comment, so long as the right one is in the export and its
   author's nicknames are in the table.
5. Every comment appears in the trees exactly once.
6. The comparison reports every field on which the old reader and the new one differ.
