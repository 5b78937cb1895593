#!/usr/bin/env python3
"""Checks the built referee against slow 70-digit arithmetic that shares none of its code.

For random boasts, the true value has to be between the referee's two words, each figure has to be
right to its last digit, and small answers have to be within the tolerance in README.md.

usage: oracle.py [SEED [COUNT]], with the referee's path in PROGRAM
"""
import decimal
import os
import random
import re
import subprocess
import sys
from collections import namedtuple
from decimal import Decimal

decimal.setcontext(decimal.Context(prec=70, Emax=decimal.MAX_EMAX, Emin=decimal.MIN_EMIN))
TICKS = 2**52
TOLERANCE = Decimal("1e-9")
LN_10 = Decimal(10).ln()

# A real number is a Decimal or, if it's too huge or tiny for one, a sign and a logarithm.
Far = namedtuple("Far", "sign log")


def sign(x):
    return x.sign if isinstance(x, Far) else (x > 0) - (x < 0)


def signed(s, x):
    return Far(s * x.sign, x.log) if isinstance(x, Far) else s * x


def ln(x):
    """The logarithm of x's magnitude."""
    return x.log if isinstance(x, Far) else abs(x).ln()


def is_huge(x):
    return sign(x.log) > 0 if isinstance(x, Far) else abs(x) > 10**9


def exp(x):
    if is_huge(x):
        return Far(1, x)
    return Decimal(1) if isinstance(x, Far) else x.exp()


def add(a, b):
    if not isinstance(a, Far) and not isinstance(b, Far):
        return a + b
    if sign(a) == 0 or sign(b) == 0:
        return b if sign(a) == 0 else a
    gap = add(ln(b), signed(-1, ln(a)))
    if sign(gap) > 0:
        a, b, gap = b, a, signed(-1, gap)
    if is_huge(gap):
        return a
    factor = 1 + sign(a) * sign(b) * exp(gap)
    return signed(sign(a), exp(add(ln(a), factor.ln()))) if factor else Decimal(0)


def times(a, b):
    if sign(a) == 0 or sign(b) == 0:
        return Decimal(0)
    return signed(sign(a) * sign(b), exp(add(ln(a), ln(b))))


def power(a, b):
    return exp(times(ln(a), b))


def exact_word(x):
    """The word for x, with a fraction of a tick."""
    rest, level = signed(sign(ln(x)), ln(x)), 0
    while is_huge(rest) or (not isinstance(rest, Far) and rest >= 1):
        rest, level = ln(rest), level + 1
    residue = Decimal("1e-40") if isinstance(rest, Far) else rest
    return TICKS + sign(ln(x)) * (level + residue) * TICKS


def value_of(word):
    level, residue = divmod(abs(word - TICKS), TICKS)
    x = Decimal(residue) / TICKS
    for _ in range(level + 1):
        x = x.exp()
    return x if word >= TICKS else 1 / x


# A boast is its text and its true value.
def numeral(text):
    return text, Decimal(text)


def combine(a, operator, b):
    value = {"+": add, "*": times, "^": power}[operator](a[1], b[1])
    return f"({a[0]} {operator} {b[0]})", value


def tower(base, height):
    value = base[1]
    for _ in range(height - 1):
        value = power(base[1], value)
    return f"({base[0]} ^^ {height})", value


def any_numeral(rng):
    return numeral(rng.choice([
        f"{rng.randint(1, 20)}",
        f"{rng.uniform(0.01, 3):.4f}",
        f"{rng.randint(1, 10**25)}e{rng.randint(-330, 330)}",
        f"{1 + rng.choice([-1, 1]) * Decimal(rng.randint(1, 99)).scaleb(-rng.randint(3, 20)):f}",
        f"{rng.uniform(1, 9):.3f}e{rng.randint(10, 19)}",
        f"{rng.uniform(1, 9) * 10.0 ** rng.randint(-300, 300):{rng.choice('eE')}}",
    ]))


def any_boast(rng, depth):
    if depth == 0 or rng.random() < 0.1:
        return any_numeral(rng)
    if rng.random() < 0.15:
        return tower(any_boast(rng, depth - 1), rng.randint(1, 9))
    return combine(any_boast(rng, depth - 1), rng.choice("+*^^"), any_boast(rng, depth - 1))


def near_pair(rng):
    """Two nearly equal stacks of tens, around the heights where the referee changes its method."""
    top = Decimal(f"{rng.choice([rng.uniform(1, 9), 5.1328]):.4f}e{rng.choice([2, 13, 15, 15, 16])}")
    tops = [top, top * (1 + Decimal(rng.randint(0, 99)).scaleb(-rng.randint(2, 18)))]
    height, pair = rng.randint(1, 4), []
    for each in tops:
        boast = numeral(f"{each:f}")
        for _ in range(height - 1):
            boast = combine(numeral("10"), "^", boast)
        pair.append(combine(numeral(rng.choice(["10", "0.1"])), "^", boast))
    return combine(pair[0], rng.choice("+**"), pair[1])


def small_step(rng):
    """One step that README.md gives a tolerance for."""
    while True:
        reach = rng.choice([1, 30, 299])
        a, b = (numeral(f"{rng.uniform(1, 9):.9f}e{rng.randint(-reach, reach)}") for _ in "ab")
        operator = rng.choice("+*^")
        if operator == "^":
            b = numeral(f"{10 ** rng.uniform(-3, 4):.6f}")
        boast = combine(a, operator, b)
        if abs(ln(boast[1])) <= 300 * LN_10:
            return boast


def rank(boasts, *options):
    lines = "".join(f"{at}: {text}\n" for at, (text, _) in enumerate(boasts))
    command = [os.environ["PROGRAM"], "rank", *options]
    return subprocess.run(command, input=lines, capture_output=True, text=True, check=True).stdout


def is_right(figure, value):
    is_tiny, tall, tens, top = re.fullmatch(
        r"(1/|one over )?(?:a tower of (\d+) tens topped by )?((?:10\^)*)(.*)", figure).groups()
    if is_tiny:
        value = exp(signed(-1, ln(value)))
    for _ in range(int(tall or 0) + tens.count("^")):
        value = times(ln(value), 1 / LN_10)
    shown = Decimal(top.replace(",", ""))
    return abs(value - shown) <= Decimal("0.501").scaleb(shown.as_tuple().exponent)


def main(seed=1, count=1500):
    rng = random.Random(seed)
    boasts = [small_step(rng) for _ in range(count)]
    boasts += [any_boast(rng, rng.randint(0, 4)) for _ in range(count)]
    boasts += [near_pair(rng) for _ in range(count)]

    rows = [row.split("\t") for row in rank(boasts, "--tsv").splitlines()]
    assert len(rows) == len(boasts)
    for _, _, name, _, _, *words in rows:
        text, value = boasts[int(name)]
        low, high = (int.from_bytes(bytes.fromhex(word), "big", signed=True) for word in words)
        assert low <= exact_word(value) <= high, f"{text} is outside its words"
        if int(name) < count:
            error = max(value_of(high) / value - 1, 1 - value_of(low) / value)
            assert error <= TOLERANCE, f"{text} is off by {error:.2e}"

    figures = re.findall(r"^[\d-]+\. (\d+): .*\n   That's about (.*): level", rank(boasts), re.M)
    assert len(figures) > 0.8 * len(boasts), "too many boasts have no figure"
    for name, figure in figures:
        text, value = boasts[int(name)]
        assert is_right(figure, value), f"{text} isn't {figure}"


main(*map(int, sys.argv[1:]))
