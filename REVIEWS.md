# Reviews

Each review describes the commit that it names. The owner has since settled all of their questions,
and README.md and NOTES.md say what holds today.

## 2027-01-08, of 9e9079e

One minor bug, and one promise that's too wide. Nothing wrong was found in `latest`.

### What was tried
All of it was run on the built program.
- 400 random exports, against a separate model in Python. They had nested quotations, both styles,
  stray closing marks, equal times, lost comments and missing nicknames, and decisions of every
  form. The JSON, its order, the worksheet's rows and giving the worksheet back all agreed.
- Odd nicknames, ids and times, leap seconds, byte order marks, line endings and wrong encodings.
- Files that were cut short, doubled or swapped, the worksheet piped into `trees`, a link to the
  program, and a full or closed output.
- A chain 200,000 deep, and comments of 20 million characters. Each run took 2 s or so.

### Bugs
1. **Minor: the nickname table is refused if two unknown columns share a name.** With any export:

       author,since,nickname,note,note
       a,2014-01-01T00:00:00Z,甲,,

   It should be read as it is without those columns, since NOTES.md says "Unknown fields and columns
   are ignored", and a decisions file with two `note` columns is read. The program exits 2, with
   `two columns have the same name, on line 1`.

### For the owner to decide
In these cases 甲 is in the table under that nickname.

1. **An edited comment can misplace a reply or cut its words, with no warning.** The ticket for
   decisions says that comments may have been edited.
   - 甲 writes `同意` as #1 and #2. Someone answers #2, which is then edited to `同意，补充一句`.
     The reply is shown as a sure answer to #1.
   - Someone answers 甲's `他说「好` with `少了个」吧`, and 甲 then edits it to `他说「好」少了个`.
     The reply's `words` are `吧`.

   The export can't show an edit, so this isn't counted as a bug. But the right comment is in the
   export and its nickname is in the table, so the first case breaks rule 4 of NOTES.md as it's
   worded. README.md called both impossible, and now gives the limit. Should rule 4 give it too?
2. **So can a deleted comment or a missing nickname,** as README.md says. The likeliest case: 乙
   answers one long comment twice, with `赞成` and `我收回，反对`, and the second is deleted. Its
   reply `为什么反对` is shown as a sure answer to `赞成`. Likewise a reply to 阿Ｑ's lost `同意`
   goes to 阿Q's. Should a parent be marked where the quotation has none of its own words?
3. **Filling the column with `latest` also settles `wrong_nickname` rows,** as its ticket asks. If
   甲's `同意` is lost, a reply to it goes under 乙's `同意`, and the outline no longer shows that it
   was addressed to 甲. Once the worksheet is carried over, the guess looks like a typed id.
4. **`choices` may leave out the comment that `latest` picks.** With four candidates whose ids run
   against their times, `parent` is `1` and `choices` shows #2, #3 and #4.
5. **`latest` passes over a candidate with the reply's own timestamp,** though the ticket asks for
   the most recent. So a `same_time` reply can't be put under its one candidate, even by id. This is
   the open question in NOTES.md.
6. **Decisions can go missing or change with no warning.** With `--decisions` twice, the first file
   is ignored. A file cut short from `30,12` to `30,1` puts #30 under #1.
   `doubts … --decisions sheet.csv > sheet.csv` fails, but the shell has emptied the sheet by then.
7. **The outline can mislead.** A plain comment by `丁 → #1` looks like a reply to #1, and `C:\new`
   looks as if it had a line break.
8. **Some crowded answers cost the square of their size.** Take a long comment with 10,000 replies,
   each answered once. Without the repliers' nicknames, `doubts` takes 1.1 GB and prints 250 MB, four
   times as much as for 5,000. And 20,000 replies to `同意`, where 20,000 people who wrote it once had
   the pasted nickname, take 18 s with no uncertain reply. That last input is contrived.

## 2027-01-08, of e1e0d60

No new bug. The code hasn't changed since the review above, and its bug is still there. This one
looked where that didn't: at `compare` and the Python behind it, and at carrying decisions over.

### What was tried
All of it was run on the built program.
- `compare` on 300 random exports, against a separate model and the old reader run directly. They had
  both styles, stray marks, odd nicknames, equal times, and lost comments and nickname rows. Every
  field, count and exit code agreed.
- Every Unicode character, in a quotation and in an author's words, in both styles. The parents and
  words were right, and no character added a line to the outline.
- `compare` with decoy Python modules in its folder, with Python's variables set wrongly, 16 times at
  once, and paused for a minute. Each answer was the same. Without main.foreign, it says so and exits 2.
- Killing its Python process. It either gave the whole answer, or printed no result and panicked with
  exit code 101, which README.md doesn't list. No input made that happen, even 100 million characters.
- Blank rows beside a leap second, far-off years, ids at their limits, odd unknown fields, pipes as
  files, file names in GBK, and the line numbers of refused decisions after cells with line breaks.
- A million comments: `trees` and `doubts` took about 4 s, and `compare` 10 s, each in about 1 GB.

No real spreadsheet was tried, since there was none to run.

### For the owner to decide
Each of these follows NOTES.md or a ticket, so none is counted as a bug.

1. **An ordinary comment can be taken for a reply, and no decision can undo that.** Someone types
   `回复 楼上各位，鲁迅说过：「世上本没有路」与大家共勉`. It's a `no_match` reply to the nickname
   `楼上各位，鲁迅说过`, and its `words` are just `与大家共勉`, though they wrote it all. The rest is
   in `pasted`, and `lost` cuts it in the same place. Should a decision be able to say "not a reply"?
2. **A mistyped parent is accepted with no warning,** if it's any earlier comment under that answer.
   A reply that quotes `同意` can be put under `别的`, and the outline then drops the quotation that
   would show the slip. A 16-digit id that's rounded to end in 0 can do the same. The ticket allows
   any parent, since it may have been edited. Should one that doesn't give the quotation be marked?
3. **`compare` doesn't say which replies are uncertain, so agreeing can mean that both are wrong.**
   With its parent lost, both readers give `为什么？」不为什么` as the words of
   `回复 乙：「回复 甲：「同意」为什么？」不为什么`. It prints `The readers agree on 1 of 1 comment.`
   and exits 0. With the parent there, it reports the old reader's mistake.
4. **One deleted comment stops the work from being carried over.** If a newer export lacks a decided
   reply or its parent, or the reply now reads `[已删除]`, `doubts --decisions` refuses the whole
   sheet. It names one row for each run, so a hundred such rows take a hundred runs to find.
5. **The outline can seem to show the wrong parent when a nickname has changed hands.** 甲 and 乙 each
   write `同意`, as #1 and #2, and someone answers 甲. Later 甲 becomes 丙, and 乙 becomes 甲. The reply
   is rightly under `#1 丙`, beside `#2 甲`, and an archivist who reads its record might "correct" it.
   Two accounts with one nickname look alike too, and the worksheet's `choices` has no author or time.
6. **A long nickname history slows ties down.** Two people who answer each other 5,000 times take
   0.3 s with one row each in the table, 4 s with 365, and 31 s with 3,650. That would take a table of
   daily snapshots, rather than of changes.
