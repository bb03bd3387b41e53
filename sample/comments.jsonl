{"id": 1, "answer": 101, "author": "u1", "posted": "2015-06-01T10:00:00+08:00", "text": "豆腐脑当然是咸的！"}
{"id": 2, "answer": 101, "author": "u2", "posted": "2015-06-01T10:05:00+08:00", "text": "回复 小明：「豆腐脑当然是咸的！」甜的才好吃。"}
{"id": 3, "answer": 101, "author": "u1", "posted": "2015-06-01T10:10:00+08:00", "text": "回复 阿Ｑ：「回复 小明：「豆腐脑当然是咸的！」甜的才好吃。」那叫「豆花」，不是一回事。"}
{"id": 4, "answer": 101, "author": "u2", "posted": "2015-06-01T10:15:00+08:00", "text": "回复 小明：「回复 阿Ｑ：「回复 小明：「豆腐脑当然是咸的！」甜的才好吃。……」明明就是！"}
{"id": 5, "answer": 101, "author": "u3", "posted": "2015-06-01T10:40:00+08:00", "text": "回复 明月几时有:\"豆腐脑当然是咸的!\" 加辣油，谢谢。"}
{"id": 6, "answer": 102, "author": "u1", "posted": "2015-06-01T11:00:00+08:00", "text": "同意"}
{"id": 7, "answer": 102, "author": "u4", "posted": "2015-06-01T11:01:00+08:00", "text": "同意"}
{"id": 8, "answer": 102, "author": "u3", "posted": "2015-06-01T11:02:00+08:00", "text": "回复 小明：「同意」你同意哪一点？"}
{"id": 9, "answer": 102, "author": "u4", "posted": "2015-06-01T11:03:00+08:00", "text": "同意"}
{"id": 10, "answer": 102, "author": "u2", "posted": "2015-06-01T11:04:00+08:00", "text": "回复 小明：「同意」怎么又说一遍？"}
{"id": 12, "answer": 102, "author": "u1", "posted": "2015-06-01T11:06:00+08:00", "text": "回复 茶叶蛋：「这条后来删了」别删啊……"}
