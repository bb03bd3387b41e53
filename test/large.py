#!/usr/bin/env python3
"""Runs the built program on large made-up exports, whose real parents are known.

An argument multiplies their sizes.
"""

import json
import os
import random
import subprocess
import sys
from datetime import datetime, timedelta, timezone
from pathlib import Path

sys.dont_write_bytecode = True
sys.path.insert(0, str(Path(__file__).resolve().parent.parent / "legacy"))
import quoted_reply

SCALE = int(sys.argv[1]) if len(sys.argv) > 1 else 1
START = datetime(2015, 1, 1, tzinfo=timezone.utc)
PHRASES = ["同意", "不对吧？", "所谓「常识」", "唉……", "😀", "\u3000", '他说:"好" ', "这个回答写得非常清楚，谢谢！\n"]
rng = random.Random(1)


class Site:
    def __init__(self, authors):
        self.now, self.comments, self.truths, self.nicknames = START, [], [], {}
        self.table = ["author,since,nickname\n"]
        for author in range(authors):
            self.rename(author, f"网友{author}")

    def tick(self):
        self.now += timedelta(seconds=1)
        return self.now.isoformat()

    def rename(self, author, nickname):
        self.nicknames[f"u{author}"] = nickname
        self.table.append(f"u{author},{self.tick()},{nickname}\n")

    def post(self, author, answer, parent, words):
        id, text = len(self.comments), words
        if parent is not None:
            quoted = self.comments[parent]
            nickname = self.nicknames[quoted["author"]]
            text = quoted_reply.write(nickname, quoted["text"], words, mobile=rng.random() < 0.3)
        comment = dict(id=id, answer=answer, author=f"u{author}", posted=self.tick(), text=text)
        self.comments.append(comment)
        self.truths.append((parent, words))
        return id


def run(command, *options):
    arguments = [os.environ["PROGRAM"], command, "comments", "nicknames", *options]
    done = subprocess.run(arguments, stdout=subprocess.PIPE, timeout=60 * SCALE)
    return done.returncode, done.stdout.splitlines()


def write_export(site):
    Path("comments").write_text("".join(json.dumps(each) + "\n" for each in site.comments))
    Path("nicknames").write_text("".join(site.table), encoding="utf-8")


def check(site, readers_differ):
    """Runs each command on the site's export, and returns how many replies were uncertain."""
    write_export(site)
    code, lines = run("trees", "--json")
    rows = sorted(map(json.loads, lines), key=lambda row: row["id"])
    assert code == 0
    for row, comment, (parent, words) in zip(rows, site.comments, site.truths, strict=True):
        assert row["id"] == comment["id"] and row["pasted"] + row["words"] == comment["text"], row
        if row["kind"] == "uncertain":
            assert row["doubt"] == "tie" and parent in row["candidates"], row
            assert row["words"].endswith(words), row
        else:
            assert (row.get("parent"), row["words"]) == (parent, words), row

    code, lines = run("trees")
    assert code == 0 and len(lines) == len(rows) + len({row["answer"] for row in rows})

    code, lines = run("compare")
    agreed = len(rows) - len({line.split()[0] for line in lines if line.startswith(b"#")})
    assert code == int(readers_differ)
    assert lines[-1].decode() == f"The readers agree on {agreed:,} of {len(rows):,} comments."
    return sum(row["kind"] == "uncertain" for row in rows)


def check_decisions(site):
    """Gives every reply its real parent, and then gives the worksheet back."""
    write_export(site)
    parents = ["" if parent is None else parent for parent, _ in site.truths]
    decisions = "".join(f"{id},{parent}\n" for id, parent in enumerate(parents))
    Path("decisions").write_text("reply,parent\n" + decisions)
    code, decided = run("trees", "--json", "--decisions", "decisions")
    rows = sorted(map(json.loads, decided), key=lambda row: row["id"])
    assert code == 0
    for row, (parent, words) in zip(rows, site.truths, strict=True):
        kind = "comment" if parent is None else "decided"
        assert (row["kind"], row.get("parent"), row["words"]) == (kind, parent, words), row

    code, lines = run("doubts", "--decisions", "decisions")
    assert code == 0 and len(lines) == 1 + len(parents) - parents.count("")
    Path("worksheet").write_bytes(b"\n".join(lines))
    assert run("trees", "--json", "--decisions", "worksheet") == (0, decided)


def check_latest(site):
    """Gives every reply `latest`, which has to do just what its last candidate's id does."""
    write_export(site)
    code, lines = run("trees", "--json")
    replies = [row for row in map(json.loads, lines) if row["kind"] != "comment"]
    assert code == 0 and any(row["kind"] == "uncertain" for row in replies)

    # On these sites, a later comment has a higher id.
    ids = (f"{row['id']},{max(row.get('candidates') or [row['parent']])}\n" for row in replies)
    Path("ids").write_text("reply,parent\n" + "".join(ids))
    Path("latest").write_text("reply,parent\n" + "".join(f"{row['id']},latest\n" for row in replies))
    for command in [("trees", "--json"), ("doubts",)]:
        code, lines = run(*command, "--decisions", "ids")
        assert code == 0 and run(*command, "--decisions", "latest") == (0, lines)


def check_stale_rows(site):
    """Decides that every reply is plain, and carries that over to an export that lost half."""
    replies = [id for id, (parent, _) in enumerate(site.truths) if parent is not None]
    Path("decisions").write_text("reply,parent\n" + "".join(f"{id},plain\n" for id in replies))
    site.comments = site.comments[::2]
    write_export(site)
    arguments = [os.environ["PROGRAM"], "doubts", "comments", "nicknames", "--decisions=decisions"]
    done = subprocess.run(arguments, capture_output=True, text=True, timeout=60 * SCALE)
    assert (done.returncode, done.stdout) == (2, "")
    assert done.stderr.splitlines() == [
        f"rethread: decisions: line {line}: there's no comment {id} in the export"
        for line, id in enumerate(replies, start=2)
        if id % 2
    ]

    rest = [id for id in replies if id % 2 == 0]
    Path("decisions").write_text("reply,parent\n" + "".join(f"{id},plain\n" for id in rest))
    code, lines = run("trees", "--json", "--decisions", "decisions")
    words = {row["id"]: row["words"] for row in map(json.loads, lines)}
    assert code == 0 and words == {each["id"]: each["text"] for each in site.comments}


def busy_site(size):
    site, threads = Site(authors=1000), {}
    for _ in range(size):
        author, answer = rng.randrange(1000), rng.randrange(size // 200)
        if rng.random() < 0.02:
            site.rename(author, f"网友{rng.randrange(1000)}")
        thread = threads.setdefault(answer, [])
        parent = rng.choice(thread) if thread and rng.random() < 0.7 else None
        words = "".join(rng.choices(PHRASES, k=rng.randint(1, 5)))
        thread.append(site.post(author, answer, parent, words))
    return site


def one_chain(size):
    site, parent = Site(authors=size), None
    for author in range(size):
        parent = site.post(author, 1, parent, "接龙")
    return site


def everyone_agrees(size):
    """Every comment has the same text, so only the nicknames tell them apart."""
    site = Site(authors=size)
    for author in range(size):
        site.post(0, 1, site.post(author, 1, None, "同意"), "谢谢")
    return site


def popular_comment(size):
    """Everyone answers one long comment, so their records begin alike. Its author thanks each."""
    site = Site(authors=size + 1)
    question = site.post(size, 1, None, "在这条评论下面回复你最喜欢的一本书，我会一一回复大家，谢谢支持！")
    for author in range(size):
        site.post(size, 1, site.post(author, 1, question, f"第{author}本"), "谢谢")
    return site


assert check(busy_site(100_000 * SCALE), readers_differ=True) < 1000 * SCALE
assert check(one_chain(100_000 * SCALE), readers_differ=True) == 0
assert check(everyone_agrees(2000 * SCALE), readers_differ=False) == 0
assert check(popular_comment(50_000 * SCALE), readers_differ=False) == 0
check_decisions(busy_site(50_000 * SCALE))
check_decisions(popular_comment(25_000 * SCALE))
check_latest(busy_site(50_000 * SCALE))
check_stale_rows(busy_site(50_000 * SCALE))
