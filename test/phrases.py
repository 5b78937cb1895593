#!/usr/bin/env python3
"""Checks that large contests get the same rows with phrases as with what they stand for.

They're long enough to be cut into blocks, and to be skimmed by --top. Neither may part a phrase
from the boast before it.
"""
import random

from program import run

MEANINGS = {
    "ditto": "that",
    "double it": "(that doubled)",
    "triple it": "(that tripled)",
    "square it": "(that squared)",
    "cube it": "(that cubed)",
}
REPLIES = ["{}", "Bob: {}", "Bob:{} plus one", "Cal: 2^{}", "Dee: ({} squared)^^9"]


def any_reply(rng):
    """A line with a phrase, and the same line with its meaning."""
    phrase, reply = rng.choice(list(MEANINGS)), rng.choice(REPLIES)
    gap = " " * 600 if rng.random() < 0.01 else rng.choice([" ", " ", "\t", " \t "])
    said = rng.choice([phrase, phrase.upper(), phrase.title()]).replace(" ", gap)
    return reply.format(said), reply.format(MEANINGS[phrase])


def check(name, pairs):
    for path, lines in zip(["said", "meant"], zip(*pairs)):
        with open(path, "w", encoding="utf-8") as file:
            file.write("\n".join(lines))

    for options in ([], ["--top", "10"], ["--appeal"]):
        expected = run("rank", "meant", "--tsv", *options)
        assert expected[1].startswith("ranked"), name
        for cores in ("1", None):
            assert run("rank", "said", "--tsv", *options, cores=cores) == expected, (name, options)

    # This has the counts of those who were ranked and refused, and quotes nobody.
    assert run("rank", "said", "--top", "0") == run("rank", "meant", "--top", "0"), name


def main():
    rng, pairs = random.Random(1), []
    for line in run("invent", "100000")[1].splitlines():
        pairs.append((line, line))
        while rng.random() < 0.4:
            pairs.append(any_reply(rng))
    check("a made-up tournament", pairs)

    check("one chain of a million", [("7", "7")] + list(MEANINGS.items()) * 200_000)
    check("a wide gap", [("7", "7"), (f"cube{' ' * 5_000_000}it", "(that cubed)")])


main()
