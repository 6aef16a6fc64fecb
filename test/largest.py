#!/usr/bin/env python3
"""Converts the largest file that a header can describe, 99,999 blocks, and one of random bytes."""
import os
import random
import re
import subprocess

BLOCKS = 99_999
HEADER = b"850STL25.01100".ljust(238) + b"99999".ljust(17) + b"110000000".ljust(769)


def convert(body):
    with open("in.stl", "wb") as file:
        file.write(HEADER + body)
    run = subprocess.run([os.environ["PROGRAM"], "in.stl"], capture_output=True, timeout=120)
    return run.returncode, run.stdout.decode().rstrip("\n").split("\n\n"), run.stderr.decode()


def block(subtitle, extension):
    def time_code(frames):
        return bytes([10 + frames // 90_000, frames // 1500 % 60, frames // 25 % 60, frames % 25])

    number = (subtitle % 65_536).to_bytes(2, "little")
    times = time_code(subtitle * 10) + time_code(subtitle * 10 + 9)
    return b"\0" + number + bytes([extension, 0]) + times + b"\x14\2\0" + b"\3\xc2et\xc2e \x07" * 14


def check_sound_file(extensions):
    count = BLOCKS // len(extensions)
    code, parts, _ = convert(b"".join(block(n, each) for n in range(count) for each in extensions))
    assert code == (0 if count * len(extensions) == BLOCKS else 1), code
    text = "<c.yellow>" + " ".join(["été"] * 14 * len(extensions)) + "</c>"
    assert [cue.split("\n")[1:] for cue in parts[2:]] == [[text]] * count


def check_noise():
    rng = random.Random(1)
    noise = (block(n, 0xFF)[:13] + rng.randbytes(115) for n in range(BLOCKS))
    code, parts, report = convert(b"".join(noise))
    assert code == 1, code
    assert len(parts[2:]) + report.count(") dropped, as ") == BLOCKS
    for cue in parts[2:]:
        timing, text = cue.split("\n", 1)
        assert re.fullmatch(r"[\d:.]{12} --> [\d:.]{12}( \w+:[\w%]+)*", timing), timing
        assert not re.search(r"[<>\0-\x09\x0b-\x1f]", re.sub(r"</?(c[.\w]*|i|u)>", "", text)), text


check_sound_file([0xFF])
# The longest subtitles leave a few blocks over, so the header's count is reported.
check_sound_file([*range(0xF0), 0xFF])
check_noise()
