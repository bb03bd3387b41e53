"""The Python side of old_site.stet."""

import quoted_reply
from stet import Fields


def write(nickname: str, parent: str, words: str, is_mobile: bool) -> str:
    return quoted_reply.write(nickname, parent, words, mobile=is_mobile)


def split(record: str) -> Fields:
    return Fields(**quoted_reply.split(record)._asdict())
