#!/usr/bin/env python3
"""Checks that --top, cores, line endings and byte-order marks change no ruling, on large contests.

They have what a made-up tournament lacks: typing mistakes, long chains of follow-ups, lines that
are longer than the skim's overlap, and winners who only overtake the leaders at the end of a chain.
"""
import random

from program import run

TYPOS = list("()+*^.-,0e:# \t") + ["^^", " that ", " million", " squared", "é"]
FOLLOW_UPS = ["that^^9", "(that^^9)^^9", "9^9^9^THAT", "that squared", "0.1^that", "2^^that"]


def rank(*args, **how):
    code, printed = run("rank", *args, timeout=30, **how)
    return code, printed.splitlines()


def with_mixed_endings(lines, rng):
    pieces = [lines[0]]
    ending = ""
    for before, line in zip(lines, lines[1:]):
        # A line feed straight after a carriage return wouldn't end a line of its own.
        would_merge = ending == "\r" and before == ""
        ending = rng.choice(["\r", "\r\n"] if would_merge else ["\r", "\r\n", "\n"])
        pieces += [ending, line]
    return "".join(pieces)


def with_marks(lines, rng):
    return ["\ufeff" * rng.choice([0, 0, 1, 1, 2, 20]) + line for line in lines]


def contest(seed):
    rng = random.Random(seed)
    height = rng.randrange(150, 1500)
    lines = []
    for line in run("invent", "30000", "--seed", str(seed))[1].splitlines():
        if "^^" in line and rng.random() < 0.9:
            line = f"Tall: {rng.randint(2, 10)}^^{height - rng.randrange(40)}"
        elif "^^" in line:
            line = f"Under: (9^^{height - 50})^^{rng.randint(2, 9)}"
        elif rng.random() < 0.02:
            at = rng.randrange(len(line) + 1)
            line = line[:at] + rng.choice(TYPOS) + line[at:]
        elif rng.random() < 0.01:
            line += " + 1" * rng.randrange(60)
        lines.append(line)
        if rng.random() < 0.001:
            for _ in range(rng.randrange(height // 3)):
                lines.append(rng.choice(FOLLOW_UPS[: 3 + seed % 4] + ["", "# that: 7"]))
    return lines


for seed in range(8):
    lines = contest(seed)
    with open("contest", "w", encoding="utf-8") as file:
        file.write("\n".join(lines))

    code, rows = rank("contest", "--tsv", cores="1")
    assert rank("contest", "--tsv") == (code, rows), f"seed {seed}: the cores disagree"

    boasts = [n for n, line in enumerate(lines, 1) if line.strip()[:1] not in ("", "#")]
    assert sorted(int(row.split("\t")[1]) for row in rows) == boasts, f"seed {seed}: a line is lost"

    mixed = with_mixed_endings(lines, random.Random(seed))
    with open("mixed", "wb") as file:
        file.write(mixed.encode())
    with open("marked", "w", encoding="utf-8") as file:
        file.write("\n".join(with_marks(lines, random.Random(seed))))
    for options in (["--tsv"], ["--top", "10"]):
        expected = rank("contest", *options)
        for cores in ("1", None):
            assert rank("mixed", *options, cores=cores) == expected, f"seed {seed}: endings"
            assert rank("marked", *options, cores=cores) == expected, f"seed {seed}: marks"
        assert rank(*options, piped=mixed) == expected, f"seed {seed}: endings in a pipe"

    ranked = [row for row in rows if row.startswith("ranked")]
    refused = [row for row in rows if row.startswith("refused")]

    crowded = [n for n in boasts if lines[n - 1].count(":") > 1]
    told = [int(row.split("\t")[1]) for row in refused if "only one colon" in row]
    assert crowded and told == crowded, f"seed {seed}: second colons"

    for top in (0, 1, 10, 100):
        for cores in ("1", None):
            listed = rank("contest", "--tsv", "--top", str(top), cores=cores)
            assert listed == (code, ranked[:top] + refused[:top]), f"seed {seed}, --top {top}"

        prose = rank("contest", "--top", str(top))[1]
        for kind, some in (("ranked", ranked), ("refused", refused)):
            rest = f"...and {len(some) - top:,} more {kind}."
            assert (rest in prose) == (len(some) > top), f"seed {seed}, --top {top}: {rest}"
