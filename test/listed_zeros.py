#!/usr/bin/env python3
"""Checks each list of zeros that the built program prints: poles, zeros outside the limits, and holes.

By Sturm's theorem, the nth place in a list has to be the nth zero from the left, and a decimal has
to be that zero, correctly rounded. The zeros are drawn in clusters, around points that are hard to
round.
"""
import random
import re
from collections import Counter
from decimal import Decimal
from fractions import Fraction

from checking import expect_kinds, showing
from polynomials import divide, gcd, multiply, written, zero_counter
from program import number, run, stands_for

INFINITY = Decimal("inf")
checked = Counter()


def check_list(kind, pattern, output, p, low, high):
    """Checks that what the pattern finds in the output lists just p's zeros from low to high."""
    count = zero_counter(p)
    found = re.search(pattern, output, re.M)
    places = re.split(", | and ", found[1]) if found else []
    assert len(places) == count(low, high), kind
    for before, place in enumerate(places):
        is_rounded = place.startswith("x ≈ ")
        if is_rounded:
            left, right = stands_for(place[4:])
        else:
            left, right = (number(place[4:]) + Decimal(near) for near in ["-1e-70", "1e-70"])
        assert (count(low, left) if low <= left else 0) <= before < count(low, right), place
        checked[kind, is_rounded] += 1


def draw_center(is_tiny):
    if is_tiny:
        # This is halfway between two decimals, or else where the number of places changes.
        digits = rng.choice([rng.randrange(1_000_005, 10**7, 10), 9_999_995, 1_000_000, 5])
        return Decimal(rng.choice([-digits, digits])).scaleb(-rng.choice([11, 12, 13, 20, 30, 31]))
    # An odd multiple of this is halfway between two decimals of ten places.
    return rng.choice([rng.randint(-3, 3), rng.randint(-(10**11), 10**11)]) * Decimal("0.5e-10")


def draw_base(center):
    """Returns a polynomial with a few zeros at about `spread` from the center, and maybe two far off."""
    nearby, spread = rng.choice([1, 1, 2, 3]), Fraction(1, 10 ** rng.choice([0, 5, 12, 16, 20, 30]))
    base = rng.choice([[1], [1, 0, rng.choice([-3, 1, 2])]])
    for _ in range(nearby):
        base = multiply(base, [1, -center])
    base[-1] -= rng.choice([-3, -2, 2, 3, 5]) * spread**nearby
    return [int(a * 10 ** (31 * nearby)) for a in base]


rng = random.Random(1)
for is_tiny in [False] * 200 + [True] * 60:
    center = draw_center(is_tiny)
    top, bottom = [1], [1]
    for _ in range(rng.randint(2, 3)):
        base = draw_base(Fraction(center))
        bottom = multiply(bottom, base)
        if rng.random() < 0.4:
            top = multiply(top, base)

    start, end = rng.sample([-INFINITY, center - 9, center, center + Decimal("1e-18"), center + 9, INFINITY], 2)
    low, high = sorted([start, end])
    arguments = [f"{written(top)}/{written(bottom)}"]
    for option, limit in [("--from", start), ("--to", end)]:
        arguments += [option, f"{limit:f}".replace("Infinity", "inf")]

    output = run(*arguments)
    with showing(*arguments, output):
        canceled = gcd(bottom, top)
        denominator = divide(bottom, canceled)[0]
        check_list("pole", r"blows up at (.*)\.$", output, denominator, low, high)
        check_list("pole", r"It does: .* is zero at (.*)\.$", output, denominator, low, high)
        if "blows up at" not in output:
            check_list("outside", r"is zero only at (.*)\.$", output, denominator, -INFINITY, INFINITY)
            check_list("hole", r"canceled factor is zero at (.*), but", output, canceled, low, high)

kinds = [(kind, is_rounded) for kind in ["pole", "outside", "hole"] for is_rounded in [False, True]]
expect_kinds(checked, kinds, at_least=10)
