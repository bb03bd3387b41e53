#!/bin/sh
# Runs the built program, $PROGRAM, on the sample. It starts in an empty folder.
set -eu
sample=$(dirname "$0")/../sample

# The sample is what the old writer makes.
python3 -B "$sample/make_up.py" | diff - "$sample/comments.jsonl"

"$PROGRAM" trees "$sample/comments.jsonl" "$sample/nicknames.csv" > out
grep -qxF '        #4 阿Ｑ → #3: 明明就是！' out
test "$(grep -c uncertain out)" = 2

# A round of the worksheet that also overrules a found parent, and one with `latest`.
"$PROGRAM" doubts "$sample/comments.jsonl" "$sample/nicknames.csv" | sed 's/^10,,/10,9,/' > sheet.csv
echo '8,lost,,,,' >> sheet.csv
"$PROGRAM" trees "$sample/comments.jsonl" "$sample/nicknames.csv" --decisions sheet.csv > out
grep -qxF '    #10 阿Ｑ → #9 (decided; #7, #9 fit equally well): 怎么又说一遍？' out
grep -qxF '  #8 茶叶蛋 → lost (decided; #7 fits): 回复 小明：「同意」你同意哪一点？' out
printf 'reply,parent\n10,latest\n12,latest\n' > guesses.csv
"$PROGRAM" doubts "$sample/comments.jsonl" "$sample/nicknames.csv" --decisions guesses.csv > out
test "$(tail -n +2 out | cut -d, -f1,2 | tr '\n' ' ')" = '10,9 12, '

code=0
"$PROGRAM" compare "$sample/comments.jsonl" "$sample/nicknames.csv" > out || code=$?
test "$code" = 1
diff - out <<'END'
#3 quotation
  old: "回复 小明：「豆腐脑当然是咸的！"
  new: "回复 小明：「豆腐脑当然是咸的！」甜的才好吃。"
#3 words
  old: "甜的才好吃。」那叫「豆花」，不是一回事。"
  new: "那叫「豆花」，不是一回事。"
#4 quotation
  old: "回复 阿Ｑ：「回复 小明：「豆腐脑当然是咸的！"
  new: "回复 阿Ｑ：「回复 小明：「豆腐脑当然是咸的！」甜的才好吃。"
#4 clipped
  old: false
  new: true
#4 words
  old: "甜的才好吃。……」明明就是！"
  new: "明明就是！"
The readers agree on 9 of 11 comments.
END

# Output that's lost isn't passed off as whole, or as a difference between the readers.
for command in trees doubts compare; do
  code=0
  "$PROGRAM" $command "$sample/comments.jsonl" "$sample/nicknames.csv" > /dev/full 2> err || code=$?
  test "$code" = 2
  grep -q 'the output is incomplete' err
done
