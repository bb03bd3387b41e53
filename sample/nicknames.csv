author,since,nickname
u1,2014-03-01T09:00:00+08:00,小明
u1,2015-06-01T10:30:00+08:00,明月几时有
u2,2014-05-20T21:00:00+08:00,阿Ｑ
u3,2014-08-08T08:00:00+08:00,茶叶蛋
u4,2015-01-01T12:00:00+08:00,路人甲
u4,2015-06-01T10:45:00+08:00,小明
