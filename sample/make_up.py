"""Prints comments.jsonl: made-up comments, whose replies are written by the site's old module."""

import json
import sys
from pathlib import Path

sys.path.insert(0, str(Path(__file__).resolve().parent.parent / "legacy"))
from quoted_reply import write

texts = {}


def post(id, answer, author, time, text):
    texts[id] = text
    posted = f"2015-06-01T{time}:00+08:00"
    comment = {"id": id, "answer": answer, "author": author, "posted": posted, "text": text}
    print(json.dumps(comment, ensure_ascii=False))


post(1, 101, "u1", "10:00", "豆腐脑当然是咸的！")
post(2, 101, "u2", "10:05", write("小明", texts[1], "甜的才好吃。"))
post(3, 101, "u1", "10:10", write("阿Ｑ", texts[2], "那叫「豆花」，不是一回事。"))
post(4, 101, "u2", "10:15", write("小明", texts[3], "明明就是！"))
post(5, 101, "u3", "10:40", write("明月几时有", texts[1], "加辣油，谢谢。", mobile=True))

# u4 has taken u1's old nickname by now.
post(6, 102, "u1", "11:00", "同意")
post(7, 102, "u4", "11:01", "同意")
post(8, 102, "u3", "11:02", write("小明", texts[7], "你同意哪一点？"))
post(9, 102, "u4", "11:03", "同意")
post(10, 102, "u2", "11:04", write("小明", texts[9], "怎么又说一遍？"))
post(12, 102, "u1", "11:06", write("茶叶蛋", "这条后来删了", "别删啊……"))
