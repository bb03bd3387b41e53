# rethread

A Chinese question site stored each reply with a nickname and a clipped quotation pasted in front,
and kept no link to its parent. This command finds what each reply was answering, rebuilds the
conversation trees, and marks the replies that remain uncertain, which an archivist can then settle.
It replaces the reader in the site's old Python module,
[legacy/quoted_reply.py](legacy/quoted_reply.py), and can run that reader to compare the two.

## Running it
`stet build` writes tmp/main, and beside it tmp/main.foreign, which it needs. Building takes
Python 3.11 or later and a C compiler.

    $ tmp/main trees sample/comments.jsonl sample/nicknames.csv
    answer 101
      #1 明月几时有: 豆腐脑当然是咸的！
        #2 阿Ｑ → #1: 甜的才好吃。
          #3 明月几时有 → #2: 那叫「豆花」，不是一回事。
            #4 阿Ｑ → #3: 明明就是！
        #5 茶叶蛋 → #1: 加辣油，谢谢。
    answer 102
      #6 明月几时有: 同意
      #7 小明: 同意
        #8 茶叶蛋 → #7: 你同意哪一点？
      #9 小明: 同意
      #10 阿Ｑ → uncertain (#7, #9 fit equally well): 回复 小明：「同意」怎么又说一遍？
      #12 明月几时有 → uncertain (no comment fits): 回复 茶叶蛋：「这条后来删了」别删啊……

With `--json`, each comment is a line whose `kind` is `comment`, `reply` (with a `parent`) or
`uncertain` (with `candidates`, and a `doubt` of `tie`, `wrong_nickname`, `same_time` or `no_match`).

    $ tmp/main trees sample/comments.jsonl sample/nicknames.csv --json | grep tie
    {"id":10,"answer":102,"author":"u2","kind":"uncertain","doubt":"tie","candidates":[7,9],"pasted":"回复 小明：「同意」","words":"怎么又说一遍？"}

`compare` prints each field on which the readers differ: nickname, quotation, clipped or words.

    $ tmp/main compare sample/comments.jsonl sample/nicknames.csv | tail -n 4
    #4 words
      old: "甜的才好吃。……」明明就是！"
      new: "明明就是！"
    The readers agree on 9 of 11 comments.

It doesn't say which replies are uncertain. So the readers can agree and both be wrong, as when they
cut a lost parent's nested quotation.

The exit code is 1 if `compare` finds a difference, and 2 for bad input or lost output. If its Python
process is killed, it may print no result and exit with 101.

A million comments take about ten seconds and a gigabyte. An uncertain reply lists all its
candidates, which can cost more: two people who answer each other 5,000 times make 40 MB of output.
Such a crowded answer can cost the square of its size, and more if its authors have thousands of rows
in the nickname table. Deciding every reply about doubles the time.

The outline shows each author's latest nickname. If one has changed hands, a reply can seem to be
under the wrong comment, and two accounts with one nickname look alike. JSON has the accounts.

## Settling replies
`doubts` prints a worksheet, with a row for each uncertain reply. `choices` shows its last three
candidates.

    $ tmp/main doubts sample/comments.jsonl sample/nicknames.csv > sheet.csv
    $ cat sheet.csv
    reply,parent,doubt,candidates,record,choices
    10,,tie,7 9,回复 小明：「同意」怎么又说一遍？,#7 同意 | #9 同意
    12,,no_match,,回复 茶叶蛋：「这条后来删了」别删啊……,

In `parent`, write the id of the comment that was answered, which needn't be a candidate, `lost` if
it isn't in the export, or `plain` if this isn't a reply at all. A row with no parent is ignored, and
so are all the columns but `reply` and `parent`. To correct a parent that was found, add a row. Then
save it as CSV in UTF-8:

    reply,parent,doubt,candidates,record,choices
    10,9,tie,7 9,回复 小明：「同意」怎么又说一遍？,#7 同意 | #9 同意
    12,,no_match,,回复 茶叶蛋：「这条后来删了」别删啊……,
    8,lost,,,,

Give that to `trees`. A decided reply goes under its parent with its whole branch, or with `lost`
or `plain` starts its own tree. It's marked as decided, and still says what was found. A run takes
one such file, and refuses a second `--decisions`.

    $ tmp/main trees sample/comments.jsonl sample/nicknames.csv --decisions sheet.csv | tail -n 6
      #6 明月几时有: 同意
      #7 小明: 同意
      #8 茶叶蛋 → lost (decided; #7 fits): 回复 小明：「同意」你同意哪一点？
      #9 小明: 同意
        #10 阿Ｑ → #9 (decided; #7, #9 fit equally well): 怎么又说一遍？
      #12 明月几时有 → uncertain (no comment fits): 回复 茶叶蛋：「这条后来删了」别删啊……

In JSON its `kind` is `decided`, it has a `parent` unless it's `lost` or `plain`, and `doubt` and
`candidates` are as they were. A parent that had been found is the one candidate, with no `doubt`.

**The export can't show who typed a quotation.** So an ordinary comment such as
`回复 楼上各位，鲁迅说过：「世上本没有路」与大家共勉` is read as a reply, whose `words` are just
`与大家共勉`. If a comment happens to fit, it isn't even in the worksheet. Decide it as `plain`, and
its `pasted` is empty and `words` is the whole record. `compare` takes no decisions, so it still cuts it.

To carry the work over to a newer export, give the sheet to `doubts`. The new one has your decisions
and the remaining doubts, but no columns that you added. Write it to another file, since the shell
would empty sheet.csv before it's read.

    $ tmp/main doubts newer.jsonl newer.csv --decisions sheet.csv > next.csv

**A wrong decision can misplace a reply and its cut.** If the decided parent would give the
quotation, whatever the nickname, the record is cut after that quotation. So the wrong parent, or one
that was edited into a longer match, can put the start of the author's words in `pasted`. Otherwise,
and with `lost`, the record is cut as for `no_match`.

A parent may have been edited, so it's accepted even if it doesn't fit. But if it isn't one of the
candidates, or the doubt is `wrong_nickname`, the outline says `mismatch` and shows the whole record.
That goes for `latest` too. JSON and the worksheet have no such mark.

    #3 乙 → #2 (decided, mismatch; #1 fits): 回复 甲：「同意」为什么

People tend to answer what they've just read. So you can fill `parent` with `latest`, and then change
the rows where you know better. It means the reply's most recent candidate, by the time it was posted
and then by the highest id, whatever the doubt. A parent has to be earlier, so a candidate with the
reply's own timestamp is passed over. A reply with no earlier candidate stays uncertain.

    $ cat guesses.csv
    reply,parent
    10,latest
    12,latest
    $ tmp/main trees sample/comments.jsonl sample/nicknames.csv --decisions guesses.csv | tail -n 3
      #9 小明: 同意
        #10 阿Ｑ → #9 (decided; #7, #9 fit equally well): 怎么又说一遍？
      #12 明月几时有 → uncertain (no comment fits): 回复 茶叶蛋：「这条后来删了」别删啊……

The worksheet shows the id that `latest` came to, or nothing if it came to none. Carry that sheet
over, and a newer export can't move the decision, as it could while the file says `latest`.

    $ tmp/main doubts sample/comments.jsonl sample/nicknames.csv --decisions guesses.csv
    reply,parent,doubt,candidates,record,choices
    10,9,tie,7 9,回复 小明：「同意」怎么又说一遍？,#7 同意 | #9 同意
    12,,no_match,,回复 茶叶蛋：「这条后来删了」别删啊……,

**`latest` is a guess, which can misplace a reply and its cut** like any wrong decision. No output
tells it from an id that you typed.

The run fails, naming the file and the line, if the file is damaged or a row can't be true: a cell
has another form, an id isn't in the export, the comment isn't a reply or was already decided, or
the parent is under another answer or isn't earlier. One run names every such row, in order, and
judges each as if the refused rows above it weren't there. A damaged file reports just its first
damage. A spreadsheet may round long ids, so import `reply` and `parent` as text if yours have more
than 11 digits. A slip that could be true is accepted, as when a file that's cut short ends with
`30,1` for `30,12`.

**If a newer export lacks a comment that a decision names,** the file is refused, since that can't be
told from a mistyped id. Keep a copy of the sheet, and check each named row against the older export.
If the parent is gone, change it to `lost`. If the reply is gone, or now reads `[已删除]`, delete the
row or empty its `parent`. Deleting all the named rows always leaves a file that's accepted. Go from
the last to the first, so that the line numbers stay right.

## Input
Both files are UTF-8, may be in any order, and give times in RFC 3339. Those in sample/ are made up.
Times are compared to the microsecond. Any time within a leap second is read as the last microsecond
of the second before it, so two such times are the same time.

- **Comments** are JSON Lines, with `id` and `answer` (numbers), `author` (the account), `posted`
  and `text` (the stored record).
- **Nicknames** are CSV, with `author`, `since` and `nickname`: a row for each author's first
  nickname, and one for each change.

A reply's record has one of two styles:

    回复 小明：「quotation……」own words
    回复 小明:"quotation..." own words

The quotation is the first 30 characters of the parent's record, so quoting a reply nests them. The
ellipsis is there only if the parent was longer. The second style also narrows the full-width
characters in the nickname and the quotation.

A comment *fits* a reply if it's under the same answer, isn't later, would give that quotation, and
its author had that nickname at some time between the two. Full-width characters count as the same
as their narrow forms, in both styles. A `tie` means that two or more comments fit. If none does,
those that match all but the nickname are the candidates, and the doubt is `wrong_nickname` however
many there are. If there are none of those either, it's `no_match`.

## When the parent is lost
The input can't show where a lost comment ended. So a `no_match` reply is cut after the shortest
quotation that the old writer could have pasted, in both commands. That has two limits:

- Its `words` lack nothing, but may begin with the tail of a nested quotation.
  `回复 乙：「回复 甲：「同意」为什么？」不为什么` gives `为什么？」不为什么`.
- A surviving comment can be mistaken for the lost parent, or for one whose author's nickname is
  missing from the table. If it alone fits, it's the parent, with no warning. As a parent or a
  candidate it decides the cut, so the start of the author's words may end up in `pasted`.

## What's proved
These hold for any comments and nickname rows, once the files have been read, in a run that finishes.
[src/rules.stet](src/rules.stet) states the rules for a reply. In this first list, the rules on
choosing a parent and on the words are for replies that nobody decided.

- A comment is treated as a reply exactly when its record has one of the two styles. The reader
  finds every way to split it, so no comment that fits is missed.
- A reply's parent is an earlier comment under the same answer. A comment is chosen exactly when it's
  earlier and is the only one that fits.
- If two comments fit equally well, the reply is uncertain. An uncertain reply's candidates are just
  the comments that fit best, and its `doubt` is the true one, so it's `tie` only if they fit by
  nickname too.
- The comment that someone really answered is the parent or a candidate, so long as it's in the
  export as it was when they quoted it, and the table shows that its author had the pasted nickname
  between the two. If it's the parent, `words` is exactly what they wrote. If it's a candidate,
  `words` ends with all that they wrote.
- A `no_match` reply's words end with all that its author wrote after the site's quotation, whatever
  the lost comment said.
- Every comment is in the trees exactly once. A reply is one level below its parent, in its parent's
  branch, whether that was found or decided, and any other comment is at the top level.
- `trees --json` prints a line for each comment, with the recovered parent or doubt and candidates.
  `pasted` followed by `words` is the stored record, character for character.
- The outline has one indented line for each comment, with its depth (up to 20), id and author's
  name. A reply shows its recovered parent and words, and an uncertain one says so and shows its
  whole record. Only characters that are unsafe to print are changed, so no text can add a line.
- `compare` gives every record to the old reader, and finds each comment and field on which the two
  readers differ.
- Reading the export gives one comment for each line that isn't blank, and no two share an id.

For any decisions, once each row's `reply` and `parent` cells have been read from the file:

- A decided parent is an earlier comment under the same answer. Every comment still appears once, and
  `pasted` followed by `words` is still its record.
- A decision changes only its own reply. Every other comment has the parent, doubt, candidates and
  words that it would have with no decisions.
- A decided reply is marked so in both outputs, with the parent that was decided. In JSON it keeps
  the doubt and the candidates that it had.
- The outline hides a decided reply's quotation only if its parent fits, by nickname too. Under any
  other parent, it says `mismatch` and shows the whole record.
- If the decided parent is the one that was really quoted, and is unedited, `words` is exactly what
  the author wrote. If it's `lost`, or wouldn't give the quotation, `words` ends with all of that.
- A comment that's decided as `plain` has an empty `pasted`, and its whole record as `words`.
- `latest` picks the most recent candidate that's earlier than the reply, and the highest id if
  several share that time. That's a decision like any other, so the rules above hold for it. With no
  earlier candidate, the reply stays uncertain and nothing about it changes.
- The rows that have a parent are accepted exactly when each could be true and no two are about the
  same reply. The decisions are then just what they say.
- Otherwise the refused rows are just those that can't be true, or whose reply an accepted row above
  has decided, in the file's order. Without them, the rest are accepted. Printing a line for each is
  only tested.
- The worksheet has one row for each uncertain or decided reply, and no others. Given back unedited
  with the same export, it makes the same decisions, with each `latest` now the id that it picked, if
  any. Writing its rows out as CSV, and reading that CSV, is only tested.

Where the proofs stop:
- They take it that the site pasted the quotation. One that the author typed is in `pasted` too,
  until the comment is decided as `plain`.
- If the real parent was deleted or edited, or its author's nickname is missing from the table, the
  reply can go under the wrong comment with no warning. The start of the author's words can also end
  up in `pasted`, which an edit can cause even under the right parent.
- Only `--json` is exact. In the outline, a typed `\n` looks like a line break, and a nickname such
  as `丁 → #1` looks like a link.
- The claims and the code share the table of the two styles' punctuation. That it's what the old
  writer uses is only tested, as is which characters the old writer narrows, and where.
- They don't show that a run finishes, or never panics.

## What's only tested
- Decoding JSON and CSV, finding leap seconds, passing the files to the proved code, refusals and
  exit codes.
- The order of the trees and of siblings, and the outline's headings and its wording of a doubt, with
  the candidates in it.
- The order of the worksheet's rows and its other four columns, and the wording and line number of a
  refused decision.
- That a candidate is listed only once, and that `compare` lists nothing but the true differences.
- The text that `compare` prints, and all of the Python.

The main tests simulate sites whose records the old Python writes. On complete ones, each reply gets
its real parent and words, or is a tie that includes the real parent. Others lose comments and
nickname rows, and give events the same time. There each parent and doubt matches a slow model, and
every kind of doubt has to come up. Those sites also get right and wrong decisions and `latest`, which
are checked against the model and sent through the worksheet. Scripts run the built program on 100,000
comments, and check that crowding them under one answer, author or nickname doesn't make it much
slower.

A nickname in the table is checked as it's read. No other rule rests on a check at run time.
