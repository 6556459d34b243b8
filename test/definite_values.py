#!/usr/bin/env python3
"""Checks the built program's answers to definite integrals, as an instructor would copy them.

The factors and limits are random. Poles are counted by Sturm's theorem, and values are found by
numerical integration of the typed text, so neither uses partial fractions.
"""
import math
import random
import re
from collections import Counter
from decimal import Decimal

from checking import expect_kinds, showing
from polynomials import divide, gcd, multiply, written, zero_counter
from program import cut_at_answer, function, number, read_value, run, stands_for
from substitutable import draw_fraction

INFINITY = Decimal("inf")
INTERVALS = ["finite", "half line", "whole line"]


def gauss_points(n):
    """Finds the zeros of a Legendre polynomial by Newton's method, each with its weight."""
    for i in range(n):
        x = Decimal(math.cos(math.pi * (i + 0.75) / (n + 0.5)))
        for _ in range(8):
            before, value = 1, x
            for k in range(2, n + 1):
                before, value = value, ((2 * k - 1) * x * value - (k - 1) * before) / k
            slope = n * (x * value - before) / (x * x - 1)
            x -= value / slope
        yield x, 2 / ((1 - x * x) * slope * slope)


GAUSS = list(gauss_points(20))


def finite_area(f, a, b, depth=0):
    def rule(a, b):
        return (b - a) / 2 * sum(weight * f((a + b + (b - a) * x) / 2) for x, weight in GAUSS)

    assert depth < 60, "this integral doesn't converge"
    middle = (a + b) / 2
    halves = rule(a, middle) + rule(middle, b)
    if abs(halves - rule(a, b)) < Decimal("1e-30"):
        return halves
    return finite_area(f, a, middle, depth + 1) + finite_area(f, middle, b, depth + 1)


def area(f, a, b):
    if a > b:
        return -area(f, b, a)
    if a == -INFINITY:
        return area(lambda x: f(-x), -b, INFINITY) if b.is_finite() else area(f, a, Decimal(0)) + area(f, Decimal(0), b)
    if b == INFINITY:
        return finite_area(lambda t: f(a + 1 / t - 1) / (t * t), Decimal(0), Decimal(1))
    return finite_area(f, a, b)


def check(text, top, bottom, start, end, answer):
    low, high = sorted([start, end])
    count_poles = zero_counter(divide(bottom, gcd(bottom, top))[0])
    if poles := count_poles(low, high):
        listed = answer.split(" dx DIVERGES: the function blows up at ")[1].removesuffix(".")
        places = re.split(", | and ", listed)
        near = Decimal("1e-10")
        points = [Decimal(place[4:]) if "≈" in place else number(place[4:]) for place in places]
        assert len(points) == poles and points == sorted(set(points))
        assert all(low <= x <= high and count_poles(x - near / 2, x + near / 2) for x in map(Decimal, points))
        return "pole"

    limits = INTERVALS[start.is_infinite() + end.is_infinite()]
    if limits != "finite" and len(top) + 2 > len(bottom):
        assert answer.endswith("DIVERGES: the function doesn't die away fast enough at infinity.")
        return "too slow"
    if answer.endswith(" dx converges, but its solved and unsolved pieces don't converge separately."):
        assert limits != "finite"
        return "not separately"

    value, unsolved, approximate = read_value(answer)
    expected = area(function(text), start, end)
    if unsolved:
        printed_start, printed_end, integrand = unsolved
        value += area(function(integrand), printed_limit(printed_start), printed_limit(printed_end))
        assert not approximate
    elif not re.search(r" dx = -?\d+$", answer):
        # The slack allows for a value that's exactly halfway between two decimals.
        least, most = stands_for(approximate)
        assert least - Decimal("1e-25") < expected < most + Decimal("1e-25")
    assert abs(value - expected) < Decimal("1e-25"), f"{value} isn't {expected}"
    return "unsolved" if unsolved else limits


def printed_limit(text):
    return Decimal(text.replace("∞", "inf")) if "∞" in text else number(text)


def draw_poly(rng, degree):
    return [rng.choice([1, 1, 2, 3, -1, -5])] + [rng.randint(-9, 9) for _ in range(degree)]


def draw_base(rng):
    if rng.random() < 0.35:
        # This has no real root, but may come close to having one.
        a, b = rng.randint(1, 5), rng.randint(-20, 20)
        return [a, b, b * b // (4 * a) + rng.randint(1, 9)]
    return draw_poly(rng, rng.choice([1, 1, 2, 2, 2, 3, 4]))


def draw_limit(rng):
    """Returns a limit, and one way to type it."""
    if rng.random() < 0.35:
        text = rng.choice(["inf", "-inf"])
        return Decimal(text), text
    top, bottom = rng.randint(-30, 30), rng.choice([1, 2, 5, 8])
    return Decimal(top) / bottom, rng.choice([f"{top}/{bottom}", str(Decimal(top) / bottom)])


def check_random_integrals(rng):
    checked = Counter()
    for _ in range(1000):
        bases = [draw_base(rng) for _ in range(rng.randint(1, 3))]
        powers = [rng.choice([1, 1, 2, 3]) for _ in bases]
        top, bottom = draw_poly(rng, rng.choice([0, 1, 2, 3, 5])), [1]
        text = written(top)
        if rng.random() < 0.2:
            top, text = multiply(top, bases[0]), text + written(bases[0])
        text += "/(" + "".join(f"{written(base)}^{power}" for base, power in zip(bases, powers)) + ")"
        for base, power in zip(bases, powers):
            for _ in range(power):
                bottom = multiply(bottom, base)

        (start, typed_start), (end, typed_end) = draw_limit(rng), draw_limit(rng)
        if rng.random() < 0.15:
            (start, typed_start), (end, typed_end) = rng.sample([(-INFINITY, "-∞"), (INFINITY, "+inf")], 2)
        if start == end:
            continue
        arguments = [text, "--from", typed_start, "--to", typed_end]
        output = run(*arguments)
        with showing(*arguments, output):
            _, answer, notes = cut_at_answer(output)
            kind = check(text, top, bottom, start, end, answer)
            is_unsolved = kind in ["unsolved", "not separately"]
            has_hint = is_unsolved and "UNSOLVED" not in run(*arguments, "--substitute")
            assert [note.split()[0] for note in notes] == ["UNSOLVED:"] * is_unsolved + ["A"] * has_hint
            checked[kind] += 1

    expect_kinds(checked, [*INTERVALS, "pole", "too slow", "unsolved", "not separately"], at_least=10)


def check_with_substitute(rng):
    checked = Counter()
    for _ in range(1200):
        text, top, bottom = draw_fraction(rng)
        (start, typed_start), (end, typed_end) = draw_limit(rng), draw_limit(rng)
        if zero_counter(bottom)(-INFINITY, INFINITY) == 0 and rng.random() < 0.5:
            (start, typed_start), (end, typed_end) = rng.sample([(-INFINITY, "-inf"), (INFINITY, "inf")], 2)
        if start == end:
            continue
        arguments = [text, "--from", typed_start, "--to", typed_end]
        without, output = run(*arguments), run(*arguments, "--substitute")
        with showing(*arguments, output):
            _, answer, _ = cut_at_answer(output)
            kind = check(text, top, bottom, start, end, answer)
            if without.endswith("add --substitute.\n"):
                assert kind in INTERVALS and "UNSOLVED" not in output
                checked["only together" if "don't converge separately" in without else kind] += 1
            else:
                assert output == without
                checked["unchanged"] += 1

    expect_kinds(checked, [*INTERVALS, "only together", "unchanged"], at_least=10)


generator = random.Random(1)
check_random_integrals(generator)
check_with_substitute(generator)
