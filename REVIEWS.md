# Reviews

## 2027-01-08, of 9e9079e

One minor bug, and one promise that's too wide. Nothing wrong was found in `latest`.

### What was tried
All of it was run on the built program.
- 400 random exports, against a separate model in Python. They had nested quotations, both styles,
  stray closing marks, equal times, lost comments and missing nicknames, and decisions of every
  form. The JSON, its order, the worksheet's rows and giving the worksheet back all agreed.
- Odd nicknames, ids and times, leap seconds, byte order marks, line endings and wrong encodings.
- Files that were cut short, doubled or swapped, the worksheet piped into `trees`, a link to the
  program, and a full or closed output.
- A chain 200,000 deep, and comments of 20 million characters. Each run took 2 s or so.

### Bugs
1. **Minor: the nickname table is refused if two unknown columns share a name.** With any export:

       author,since,nickname,note,note
       a,2014-01-01T00:00:00Z,甲,,

   It should be read as it is without those columns, since NOTES.md says "Unknown fields and columns
   are ignored", and a decisions file with two `note` columns is read. The program exits 2, with
   `two columns have the same name, on line 1`.

### For the owner to decide
In these cases 甲 is in the table under that nickname.

1. **An edited comment can misplace a reply or cut its words, with no warning.** The ticket for
   decisions says that comments may have been edited.
   - 甲 writes `同意` as #1 and #2. Someone answers #2, which is then edited to `同意，补充一句`.
     The reply is shown as a sure answer to #1.
   - Someone answers 甲's `他说「好` with `少了个」吧`, and 甲 then edits it to `他说「好」少了个`.
     The reply's `words` are `吧`.

   The export can't show an edit, so this isn't counted as a bug. But the right comment is in the
   export and its nickname is in the table, so the first case breaks rule 4 of NOTES.md as it's
   worded. README.md called both impossible, and now gives the limit. Should rule 4 give it too?
2. **So can a deleted comment or a missing nickname,** as README.md says. The likeliest case: 乙
   answers one long comment twice, with `赞成` and `我收回，反对`, and the second is deleted. Its
   reply `为什么反对` is shown as a sure answer to `赞成`. Likewise a reply to 阿Ｑ's lost `同意`
   goes to 阿Q's. Should a parent be marked where the quotation has none of its own words?
3. **Filling the column with `latest` also settles `wrong_nickname` rows,** as its ticket asks. If
   甲's `同意` is lost, a reply to it goes under 乙's `同意`, and the outline no longer shows that it
   was addressed to 甲. Once the worksheet is carried over, the guess looks like a typed id.
4. **`choices` may leave out the comment that `latest` picks.** With four candidates whose ids run
   against their times, `parent` is `1` and `choices` shows #2, #3 and #4.
5. **`latest` passes over a candidate with the reply's own timestamp,** though the ticket asks for
   the most recent. So a `same_time` reply can't be put under its one candidate, even by id. This is
   the open question in NOTES.md.
6. **Decisions can go missing or change with no warning.** With `--decisions` twice, the first file
   is ignored. A file cut short from `30,12` to `30,1` puts #30 under #1.
   `doubts … --decisions sheet.csv > sheet.csv` fails, but the shell has emptied the sheet by then.
7. **The outline can mislead.** A plain comment by `丁 → #1` looks like a reply to #1, and `C:\new`
   looks as if it had a line break.
8. **Some crowded answers cost the square of their size.** Take a long comment with 10,000 replies,
   each answered once. Without the repliers' nicknames, `doubts` takes 1.1 GB and prints 250 MB, four
   times as much as for 5,000. And 20,000 replies to `同意`, where 20,000 people who wrote it once had
   the pasted nickname, take 18 s with no uncertain reply. That last input is contrived.
