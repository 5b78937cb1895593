#!/usr/bin/env python3
"""Checks the built referee's appeals against exact fractions, and on a million boasts.

The first part knows nothing of the grounds. It only asks whether each ruling is true.

usage: appeal.py [SEED [COUNT]], with the referee's path in PROGRAM
"""
import bisect
import random
import re
import sys
from collections import Counter
from fractions import Fraction

from program import run

CENTERS = [Fraction(text) for text in "1e-30 0.5 1 1 1.7 2 3 1024 1e9 1e15 1e18 1e18 1e100".split()]
OPERANDS = ("1 1 2 3 0.5 1.7 1.8 1e-12 1e-30 300000 1.00000000000001 0.99999999999999 "
            "1.000000000000000000001 0.999999999999999999999").split()


def power(base, exponent):
    """None if it isn't a fraction of a handy size."""
    bits = base.numerator.bit_length() + base.denominator.bit_length()
    if base == 1:
        return base
    if exponent is not None and exponent.denominator == 1 and bits * exponent < 5000:
        return base**exponent


def tower(base, height):
    if height.denominator == 1 and height < 6:
        return base if height == 1 else power(base, tower(base, height - 1))


OPERATORS = {"+": Fraction.__add__, "*": Fraction.__mul__, "^": power, "^^": tower}


# A boast is its text, its value, and whether it's made of whole numbers, as a height has to be.
def numeral(text):
    return text, Fraction(text), Fraction(text).denominator == 1


def numeral_near(center, rng):
    value = center + rng.randint(-2, 2) * rng.choice([0, center / 10 ** rng.randint(11, 19)])
    return numeral(f"{value * 10**60}e-60")


def with_step(boast, that, rng):
    pair = [boast, that if that and rng.random() < 0.1 else numeral(rng.choice(OPERANDS))]
    rng.shuffle(pair)
    (left, a, is_a_whole), (right, b, is_b_whole) = pair
    operator = rng.choice(list(OPERATORS) if is_b_whole else "+*^")
    value = OPERATORS[operator](a, b)
    return (f"({left} {operator} {right})", value, is_a_whole and is_b_whole) if value else boast


def close_contest(rng):
    centers, boasts, that = rng.sample(CENTERS, 2), [], None
    for _ in range(rng.choice([2, 5, 20, 200])):
        is_reply = that and rng.random() < 0.6
        boast = that if is_reply else numeral_near(rng.choice(centers), rng)
        for _ in range(rng.choice([0, 0, 1, 1, 2, 3])):
            boast = with_step(boast, that, rng)
        boasts.append(boast)
        that = ("that", *boast[1:])
    return boasts


def places_in(rows):
    fields = (row.split("\t") for row in rows.splitlines() if row.startswith("ranked"))
    return {int(row[1]): (int(row[3]), int(row[4])) for row in fields}


def appealed_places(text):
    """Each line's places on appeal, which have to be within those that it had without one."""
    (code, rows), (new_code, new_rows) = (
        run("rank", "--tsv", *options, piped=text) for options in ([], ["--appeal"]))
    before, after = places_in(rows), places_in(new_rows)
    assert code == new_code and before.keys() == after.keys()
    for line, (best, worst) in after.items():
        assert before[line][0] <= best <= worst <= before[line][1], f"line {line} lost a win"
    return after


def check_truth(boasts, seen):
    text = "".join(f"{boast}\n" for boast, _, _ in boasts)
    truth = {line: value for line, (_, value, _) in enumerate(boasts, 1)}
    rising, places = sorted(truth.values()), appealed_places(text)
    assert places.keys() == truth.keys(), text
    for line, (best, worst) in places.items():
        assert best <= 1 + len(rising) - bisect.bisect_right(rising, truth[line]), (line, text)
        assert worst >= len(rising) - bisect.bisect_left(rising, truth[line]), (line, text)

    headline, *paragraphs = run("rank", "--appeal", piped=text)[1].split("\n\n")
    listed = [truth[line] for line in places]
    if not headline.startswith("Too close"):
        shared = re.match(r"A dead heat! (\d+)", headline)
        count = int(shared[1]) if shared else 1
        assert shared or headline.startswith(f"Line {next(iter(places))} wins"), text
        assert listed[:count] == [value for value in rising if value == rising[-1]], text
    for paragraph, mine, theirs in zip(paragraphs, listed, listed[1:]):
        verdict = paragraph.splitlines()[-1]
        assert "Beats" not in verdict or mine > theirs, (verdict, text)
        assert "dead heat" not in verdict or mine == theirs, (verdict, text)
        if "by exactly" in verdict:
            assert Fraction(verdict.split()[-1][:-1].replace(",", "")) == mine - theirs, text
        seen.update(re.findall(r"dead heat|by exactly|comeback|on appeal\.", verdict))


def check_a_million(text, headline, places_of):
    rows = run("rank", "--appeal", "--tsv", piped=text)[1]
    assert places_in(rows) == {line: places_of(line) for line in range(1, 10**6 + 1)}, headline
    assert run("rank", "--appeal", "--top", "1", piped=text)[1].startswith(headline)


def main(seed=1, count=150):
    rng, seen = random.Random(seed), Counter()
    for _ in range(count):
        check_truth(close_contest(rng), seen)
    assert len(seen) == 4, f"some verdict never came up: {seen}"

    check_a_million("a googolplex\nA  Googolplex\n" * 500_000,
                    "A dead heat! 1,000,000 boasts share the win.", lambda line: (1, 10**6))
    check_a_million("a googolplex\n" + "that plus one\n" * 999_999,
                    "Line 1000000 wins on appeal!", lambda line: (10**6 + 1 - line,) * 2)

    made_up = run("invent", "1000000")[1]
    first = list(appealed_places(made_up).items())[:100]
    top = run("rank", "--appeal", "--tsv", "--top", "100", piped=made_up, cores="1")[1]
    assert list(places_in(top).items()) == first


main(*map(int, sys.argv[1:]))
