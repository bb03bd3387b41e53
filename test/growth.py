#!/usr/bin/env python3
"""Checks that no way of crowding an export makes it much slower to read.

Each export has the same number of comments and replies, and none is a tie, so the output is about
the same size too. They're compared by processor time with the least crowded, on this machine.
"""

import itertools
import json
import os
import resource
import subprocess
import sys
from datetime import datetime, timedelta, timezone
from pathlib import Path

sys.dont_write_bytecode = True
sys.path.insert(0, str(Path(__file__).resolve().parent.parent / "legacy"))
import quoted_reply

SIZE = 20_000
RENAMES = 1500
MAX_SLOWDOWN = 10
START = datetime(2015, 1, 1, tzinfo=timezone.utc)
PARTS = ["answer", "start", "author", "nickname"]


def time(seconds):
    return (START + timedelta(seconds=seconds)).isoformat()


def write_export(shared):
    """Writes comments that have the `shared` parts in common and no others, each with a reply."""
    comments, rows = [], {}
    for at in range(SIZE):
        answer, start, author, nickname = (0 if part in shared else at for part in PARTS)
        text = f"{start}：{'同意' * 15}{at}"
        reply = quoted_reply.write(f"网友{nickname}", text, "谢谢")
        rows[f"u{author}", RENAMES] = f"网友{nickname}"
        for id, account, record in [(2 * at, f"u{author}", text), (2 * at + 1, "host", reply)]:
            posted = time(RENAMES + id)
            comments.append(dict(id=id, answer=answer, author=account, posted=posted, text=record))

    # The first author went back and forth between two nicknames for a long time before that.
    rows |= {("u0", at): ["网友0", "路人"][at % 2] for at in range(RENAMES)}
    table = (f"{author},{time(at)},{name}\n" for (author, at), name in sorted(rows.items()))
    Path("comments").write_text("".join(json.dumps(each) + "\n" for each in comments))
    Path("nicknames").write_text("author,since,nickname\n" + "".join(table), encoding="utf-8")


def processor_time():
    usage = resource.getrusage(resource.RUSAGE_CHILDREN)
    return usage.ru_utime + usage.ru_stime


def seconds_for(shared):
    write_export(shared)
    before = processor_time()
    arguments = [os.environ["PROGRAM"], "trees", "comments", "nicknames", "--json"]
    output = subprocess.run(arguments, stdout=subprocess.PIPE, check=True, timeout=120).stdout
    seconds = processor_time() - before

    parents = {row["id"]: row.get("parent") for row in map(json.loads, output.splitlines())}
    assert parents == {id: id - 1 if id % 2 else None for id in range(2 * SIZE)}, shared
    return seconds


plain, too_slow = seconds_for(()), []
for count in range(1, len(PARTS) + 1):
    for shared in itertools.combinations(PARTS, count):
        is_tie = {"answer", "start", "nickname"} <= set(shared)
        has_many_nicknames_at_once = "author" in shared and "nickname" not in shared
        if is_tie or has_many_nicknames_at_once:
            continue

        slowdown = seconds_for(shared) / plain
        if slowdown > MAX_SLOWDOWN:
            too_slow.append(f"{slowdown:.0f} times slower with the same {' and '.join(shared)}")

assert not too_slow, "\n".join(too_slow)
