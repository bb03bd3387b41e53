# rethread

A Chinese question site stored each reply with a nickname and a clipped quotation pasted in front,
and kept no link to its parent. This command finds what each reply was answering and rebuilds the
conversation trees. It marks the replies that remain uncertain, which an archivist can then settle.
It replaces the reader in the site's old Python module,
[legacy/quoted_reply.py](legacy/quoted_reply.py).

## Rebuilding the trees
Run `stet build`, which needs Python 3.11 or later and a C compiler. It writes the program to
tmp/main, and tmp/main.foreign, which has to stay beside it. Give the program an export of comments
and a table of nicknames, such as the made-up ones in sample/.

    $ tmp/main trees sample/comments.jsonl sample/nicknames.csv
    answer 101
      #1 明月几时有: 豆腐脑当然是咸的！
        #2 阿Ｑ → #1: 甜的才好吃。
          #3 明月几时有 → #2: 那叫「豆花」，不是一回事。
            #4 阿Ｑ → #3: 明明就是！
        #5 茶叶蛋 → #1: 加辣油，谢谢。
    answer 102
      #6 明月几时有: 同意
      #7 小明: 同意
        #8 茶叶蛋 → #7: 你同意哪一点？
      #9 小明: 同意
      #10 阿Ｑ → uncertain (#7, #9 fit equally well): 回复 小明：「同意」怎么又说一遍？
      #12 明月几时有 → uncertain (no comment fits): 回复 茶叶蛋：「这条后来删了」别删啊……

That is the outline, in which an uncertain reply starts its own tree. With `--json`, each comment is
a line of JSON, and its record is cut into what the site `pasted` and the author's own `words`.

    $ tmp/main trees sample/comments.jsonl sample/nicknames.csv --json | grep tie
    {"id":10,"answer":102,"author":"u2","kind":"uncertain","doubt":"tie","candidates":[7,9],"pasted":"回复 小明：「同意」","words":"怎么又说一遍？"}

The `kind` is `comment`, `reply` (with a `parent`), `uncertain` (with a `doubt` and `candidates`) or
`decided` (with a `parent`, unless it's `lost` or `plain`).

## Settling replies
First, print a worksheet. It has a row for each uncertain reply, and `choices` shows the last three
of its candidates.

    $ tmp/main doubts sample/comments.jsonl sample/nicknames.csv | tee tmp/sheet.csv
    reply,parent,doubt,candidates,record,choices
    10,,tie,7 9,回复 小明：「同意」怎么又说一遍？,#7 同意 | #9 同意
    12,,no_match,,回复 茶叶蛋：「这条后来删了」别删啊……,

Second, fill in `parent` and save the sheet as CSV in UTF-8. Only `reply` and `parent` are read, and
a row with no parent is ignored. To correct a parent that was found, add a row.

| Write | When |
|-|-|
| an id | The reply answered that comment, which needn't be a candidate. |
| `lost` | Its parent isn't in the export. |
| `plain` | It isn't a reply at all, so its whole record is its `words`. |
| `latest` | You want a guess. It picks the most recent candidate that's earlier than the reply, and then the highest id. If there's none, the reply stays uncertain. |

You would do that in a spreadsheet, but this command does it for the sample:

    $ sed 's/^10,,/10,9,/; s/^12,,/12,lost,/' tmp/sheet.csv > tmp/decided.csv

Third, give the sheet to `trees`. A decided reply takes its branch under its parent, or starts its
own tree if it's `lost` or `plain`.

    $ tmp/main trees sample/comments.jsonl sample/nicknames.csv --decisions tmp/decided.csv | tail -n 3
      #9 小明: 同意
        #10 阿Ｑ → #9 (decided; #7, #9 fit equally well): 怎么又说一遍？
      #12 明月几时有 → lost (decided; no comment fits): 回复 茶叶蛋：「这条后来删了」别删啊……

A decided reply keeps its doubt and candidates. If its parent had been found, that is its one
candidate, and it has no doubt. If the decided parent isn't a candidate, or the doubt is
`wrong_nickname`, the outline says `mismatch` and shows the whole record.

For another round, on this export or a newer one, give the sheet to `doubts`. The new sheet has your
decisions and the remaining doubts, and each `latest` has become the id that it picked, if any.

    $ tmp/main doubts sample/comments.jsonl sample/nicknames.csv --decisions tmp/decided.csv | tee tmp/next.csv
    reply,parent,doubt,candidates,record,choices
    10,9,tie,7 9,回复 小明：「同意」怎么又说一遍？,#7 同意 | #9 同意
    12,lost,no_match,,回复 茶叶蛋：「这条后来删了」别删啊……,

### If the sheet is refused
A row is refused if a cell has another form, an id isn't in the export, the comment isn't a reply or
was already decided, or the parent is under another answer or isn't earlier. One run names the line
of every such row, and judges each as if the refused rows above it weren't there. Mend or delete
them from the last to the first, so that the line numbers stay right. A damaged file reports nothing
but its first damage.

## Comparing with the old reader
`compare` prints each field on which the readers differ: nickname, quotation, clipped or words.

    $ tmp/main compare sample/comments.jsonl sample/nicknames.csv | tail -n 4
    #4 words
      old: "甜的才好吃。……」明明就是！"
      new: "明明就是！"
    The readers agree on 9 of 11 comments.

It exits with 1 if they differ. Every command exits with 2 for bad input or lost output.

## The input, and how a parent is found
Both files are UTF-8, may be in any order, and give times in RFC 3339.

- **Comments** are JSON Lines, with `id` and `answer` (numbers), `author` (the account), `posted`
  and `text` (the stored record).
- **Nicknames** are CSV, with `author`, `since` and `nickname`. There is a row for each author's
  first nickname, and one for each change.

A reply's record has one of two styles:

    回复 小明：「quotation……」own words
    回复 小明:"quotation..." own words

The quotation is the first 30 characters of the parent's record, so quoting a reply nests them. The
ellipsis is there only if the parent was longer. The second style also narrows the full-width
characters that it pastes.

A comment *fits* a reply if it's under the same answer, isn't later, would give that quotation, and
its author had that nickname at some time between the two. Full-width characters count as their
narrow forms, in both styles. If just one comment fits and it's earlier, it's the parent. Otherwise
the reply has one of these doubts:

| Doubt | Meaning |
|-|-|
| `tie` | Two or more comments fit. |
| `same_time` | One fits, but it has the reply's own timestamp. |
| `wrong_nickname` | None fits, but one or more match in all but the nickname. |
| `no_match` | None matches even that far. |

The record is cut after the quotation of its found or decided parent, or else of a candidate. If the
doubt is `no_match`, or the decided parent is `lost` or wouldn't give the quotation, the cut is after
the shortest quotation that the old writer could have pasted.

## Limits
### What the export can't show
- If the real parent was deleted or edited, or its author's nickname is missing from the table,
  another comment can become a candidate, or the parent with no warning. That's likeliest among one
  person's replies to a long comment, which all begin alike. The start of the author's words may then
  end up in `pasted`, which an edit can cause even under the right parent.
- After the shortest cut, `words` may begin with the tail of a nested quotation. With its parent
  lost, `回复 乙：「回复 甲：「同意」为什么？」不为什么` gives `为什么？」不为什么`.
- A quotation that the author typed looks like the site's. So
  `回复 楼上各位，鲁迅说过：「世上本没有路」与大家共勉` is read as a reply whose `words` are `与大家共勉`,
  until you decide it as `plain`. If a comment happens to fit, it isn't even in the worksheet.
- Times are compared to the microsecond. All of a leap second is read as the last microsecond of the
  second before it, so two times within one are the same.

### Decisions
- Any decision that could be true is accepted, even from a file that's cut short at `30,1` for
  `30,12`. A wrong one can misplace the reply and its cut. JSON and the worksheet don't say `mismatch`.
- `latest` may guess wrong, and no output tells it from an id that you typed. A newer export can
  move it until you carry the sheet over.
- A spreadsheet may round ids of more than 11 digits, so import `reply` and `parent` as text.
- A run takes only one decisions file.
- A new sheet drops any columns that you added. Don't write it over the old one, which the shell
  would empty before it's read.
- If a newer export lacks a comment that a decision names, the row is refused, since it looks like a
  mistyped id. Keep a copy of the sheet, and check the row against the older export. If the parent
  is gone, write `lost`. If the reply is gone or now reads `[已删除]`, delete the row.

### Output
- Only `--json` is exact. In the outline, a typed `\n` looks like a line break, a nickname such as
  `丁 → #1` looks like a link, and indenting stops at 20 levels.
- The outline shows each author's latest nickname, where JSON has the account. Two accounts can look
  alike, and if a nickname changed hands, a reply can seem to be under the wrong comment.
- `compare` doesn't say which replies are uncertain, so the readers can agree and both be wrong. It
  takes no decisions, so it still cuts a `plain` comment. If its Python process is killed, it may
  print no result and exit with 101.

### Size
A million comments take about ten seconds and a gigabyte, and deciding every reply about doubles the
time. An uncertain reply lists all its candidates, so a crowded answer can cost the square of its
size, or more if its authors have thousands of nickname rows. Two people who answer each other 5,000
times make 40 MB of output.

## What's proved
The proofs cover any comments, nicknames and decisions, once the files have been decoded. They take
it that the site pasted each quotation, and they don't show that a run finishes or never panics.
[src/rules.stet](src/rules.stet) states the rules.

These hold for every comment, whatever was decided:
- It is in the trees exactly once, one level below its parent and in that branch, or else at the top.
  Its parent is an earlier comment under the same answer.
- It has one line of JSON, with its parent, doubt and candidates. `pasted` followed by `words` is its
  record, character for character.
- It has one line in the outline, with its indent, id and author. A reply whose parent was found
  shows that parent and its words, and an uncertain one says so and shows its whole record. Only
  characters that are unsafe to print are changed, so no text can add a line.
- It is treated as a reply exactly when its record has one of the two styles.

These hold for a reply that nobody decided:
- Its parent, or its doubt and candidates, are just as described above. No comment that fits is missed.
- The comment that it really answered is its parent or a candidate, if that's in the export as it
  was when quoted, and the table shows that its author had the pasted nickname between the two.
- `words` is exactly what the author wrote if that comment is the parent. If it's a candidate, or the
  doubt is `no_match`, `words` ends with all that they wrote.

These hold for decisions:
- A decision changes only its own reply, which is marked as decided in both outputs. In JSON it
  keeps its doubt and candidates. The outline hides its quotation only if its parent fits, and under
  any other parent says `mismatch`.
- If the decided parent is the real one, unedited, `words` is exactly what the author wrote. If it's
  `lost` or wouldn't give the quotation, `words` ends with all of that.
- `plain` and `latest` do what their table says.
- Just the rows described above are refused, in the file's order, and without them the rest are
  accepted. Accepted rows decide just what they say.
- The worksheet has one row for each uncertain or decided reply, and no others. Given back unedited
  with the same export, its cells make the same decisions.

It's also proved that the export gives one comment for each line that isn't blank, with no id twice,
and that `compare` finds every comment and field on which the readers differ.

## What's only tested
- Decoding JSON and CSV, finding leap seconds, writing the worksheet as CSV, passing the files to the
  proved code, printing refusals and the exit codes are only tested.
- So are the order of trees, siblings and worksheet rows, the worksheet's other four columns, the
  outline's headings and its wording of a doubt, and that a candidate is listed only once.
- So are the text that `compare` prints, that it lists only true differences, and all of the Python.
- The claims and the code share the table of the two styles' punctuation. Only tests show that the
  old writer uses that punctuation, and which characters it narrows.

The main tests simulate sites whose records the old Python writes, lose some of their comments and
nicknames, and compare the findings and decisions with a slow model. Scripts run the built program on
this page's examples, on 100,000 comments and on crowded exports. A nickname in the table is checked
as it's read, and no other rule rests on a check at run time.

`stet prove` checks the proofs, and `stet test --scripts` runs all the tests.
