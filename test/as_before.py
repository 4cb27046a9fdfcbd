"""Turns the files rules and summary into old.rules and old.summary, which are as shrink wrote them
before it recorded what probe refuses: in version 1 of the format, and two bytes smaller."""
import pathlib
import re
import zlib

rules = pathlib.Path("rules").read_bytes()
assert rules.startswith(b"ENDR\x03")
old = b"ENDR\x01" + rules[7:-4]
pathlib.Path("old.rules").write_bytes(old + zlib.crc32(old).to_bytes(4, "little"))


def two_less(size):
    return f"{int(size[0].replace(',', '')) - 2:,}".rjust(len(size[0]))


summary = pathlib.Path("summary").read_text()
pathlib.Path("old.summary").write_text(re.sub(r"(?m)[\d,]+(?=$| bytes,)", two_less, summary))
