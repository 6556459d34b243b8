#!/usr/bin/env python3
"""Checks the decimal that the built program gives for a definite value, digit for digit.

Each integral has a known value, and is scaled to every size from 1,000 down to 10^-35. Others are at
a point where the decimal changes, or very close to one.
"""
import random
from decimal import Decimal

from program import number, rounded, run

INTEGRALS = [
    ("1", "0", "1", "1"),
    ("x^2", "0", "1", "1/3"),
    ("1/x", "1", "2", "ln(2)"),
    ("1/(x^2+1)", "-inf", "inf", "π"),
    ("1/(x^2+2)", "0", "5", "arctan(5/√2)/√2"),
    ("1/(x^2-2)", "2", "inf", "ln(1 + √2)/√2"),
    ("x^4(1-x)^4/(1+x^2)", "0", "1", "22/7 - π"),
]


def check(text, start, end, value):
    printed = run(text, "--from", start, "--to", end).split()[-1]
    expected = f"{value:.0f}" if value == int(value) else rounded(value)
    assert printed == expected, f"{text} from {start} to {end} is {expected}, not {printed}"


rng = random.Random(1)
for text, start, end, exact in INTEGRALS:
    for power in range(-35, 3):
        # This is halfway between two numbers of six digits.
        scale = Decimal(rng.choice([-1, 1]) * rng.randrange(1_000_005, 10**7, 10)).scaleb(power - 6)
        check(f"{scale:f}*{text}", start, end, scale * number(exact))

# From 0 to 1, each of these integrates to 0, though the exact terms of two don't visibly cancel.
NOTHING = ["0", "2/(x^2+4) + 3/(x^2+9) - 1/(x^2+1)", "6/(8x^2-9) - 2/(x^2-2)"]

# With a huge N, each of these integrates to a tiny positive number, by terms that all but cancel.
NUDGES = ["1 - N/(N+x)", "1 - N/(N+x^2)", "2N/(2N-x^2) - 1"]

for _ in range(300):
    point = rng.choice([-1, 1]) * rng.choice([
        Decimal(rng.randrange(10**6 + 5, 10**12, 10)).scaleb(-11),
        Decimal(rng.randrange(10**6 + 5, 10**7, 10)).scaleb(-rng.randint(12, 31)),
        Decimal(rng.choice([5, 15, 25])).scaleb(-31),
        Decimal(1).scaleb(-rng.randint(5, 25)),
    ])
    side, nudge = rng.choice([-1, 0, 1]), rng.choice(NUDGES).replace("N", f"(10^{rng.choice([40, 60, 200])})")
    check(f"{point:f} + {rng.choice(NOTHING)} + {side}({nudge})", "0", "1", point + side * Decimal("1e-40"))
