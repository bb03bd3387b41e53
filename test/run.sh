#!/bin/sh
# Runs the built program, $PROGRAM, on the sample. It starts in an empty folder.
set -eu
sample=$(dirname "$0")/../sample

# The sample is what the old writer makes.
python3 -B "$sample/make_up.py" | diff - "$sample/comments.jsonl"

"$PROGRAM" trees "$sample/comments.jsonl" "$sample/nicknames.csv" > out
grep -qxF '        #4 阿Ｑ → #3: 明明就是！' out
test "$(grep -c uncertain out)" = 2
