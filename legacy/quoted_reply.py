"""The site's old module, which writes and splits flattened replies.

A reply is stored as one string, with a nickname and the start of its parent pasted in front:

    回复 小明：「quotation……」own words      the desktop site
    回复 小明:"quotation..." own words       the mobile site

The quotation is cut from the parent as it's stored, so quoting a reply nests quotations. Nothing is
escaped.

The writer defines the format. The reader is what the new one is compared with, so leave its faults
in: it ends a quotation at the first closing mark, takes any last ellipsis for a clip, and drops
the spaces around an author's words.
"""

import re
from collections import namedtuple

QUOTATION_LENGTH = 30

Fields = namedtuple("Fields", "nickname quotation is_clipped words")

_NARROW = {code: code - 0xFEE0 for code in range(0xFF01, 0xFF5F)} | {0x3000: 0x20}
_NICKNAME = '[^「"＂\n]+'
_RECORDS = [
    re.compile(f"回复 ({_NICKNAME})：「(.*?)(……)?」(.*)", re.DOTALL),
    re.compile(rf'回复 ({_NICKNAME}):"(.*?)(\.\.\.)?" (.*)', re.DOTALL),
]


def write(nickname, parent, words, mobile=False):
    """Returns the record for a reply to the stored text `parent`, whose author is `nickname`."""
    if not re.fullmatch(_NICKNAME, nickname):
        raise ValueError(f"not a nickname: {nickname!r}")

    quotation = parent[:QUOTATION_LENGTH]
    if len(parent) > QUOTATION_LENGTH:
        quotation += "..." if mobile else "……"

    if mobile:
        return f'回复 {nickname}:"{quotation}" '.translate(_NARROW) + words
    return f"回复 {nickname}：「{quotation}」{words}"


def split(record):
    """Returns a record's Fields. One that isn't a reply has no nickname and no quotation."""
    for pattern in _RECORDS:
        if match := pattern.fullmatch(record):
            nickname, quotation, ellipsis, words = match.groups()
            return Fields(nickname, quotation, ellipsis is not None, words.strip())
    return Fields(None, None, False, record.strip())
