#!/usr/bin/env python3
"""Checks which substitution the built program uses, and its hint, against a slow model of the rules."""
import math
import random
import re
from collections import Counter
from decimal import Decimal
from fractions import Fraction

from checking import expect_kinds, showing
from polynomials import add, derivative, divide, gcd, multiply, zero_counter
from program import cut_at_answer, run
from substitutable import draw_fraction

HINT = "   A substitution would solve it: add --substitute.\n"
checked = Counter()


def primitive(p):
    scaled = [int(a * math.lcm(*(Fraction(b).denominator for b in p))) for a in p]
    return [a // math.gcd(*scaled) * (1 if scaled[0] > 0 else -1) for a in scaled]


def distinct_factors(p):
    return primitive(divide(p, gcd(p, derivative(p)))[0])


def lowest_terms(top, bottom):
    common = gcd(bottom, top)
    return divide(top, common)[0], divide(bottom, common)[0]


def divisors(n):
    return [d for d in range(-abs(n), abs(n) + 1) if d and n % d == 0]


def simple_factor(p):
    """Finds a linear or quadratic factor by Kronecker's method: its values divide those of p."""
    if p[-1] == 0 or sum(p) == 0:
        return [1, 0] if p[-1] == 0 else [1, -1]
    leads, constants, at_one = [a for a in divisors(p[0]) if a > 0], divisors(p[-1]), divisors(sum(p))
    at_two = sum(a << i for i, a in enumerate(reversed(p)))
    for a in leads:
        for c in constants:
            for q in [[a, c]] + [[a, value - a - c, c] for value in at_one]:
                q_at_two = sum(b << i for i, b in enumerate(reversed(q)))
                if (at_two % q_at_two if q_at_two else at_two) == 0 and not divide(p, q)[1]:
                    return q


def unsplit(p):
    while len(p) > 1 and (factor := simple_factor(distinct_factors(p))):
        p = divide(p, factor)[0]
    return p


def unsolved_piece(top, bottom):
    """Its numerator is top/others modulo its denominator, which Euclid's algorithm finds."""
    hard = unsplit(bottom)
    (a, s), (b, t) = (hard, [0]), (divide(divide(bottom, hard)[0], hard)[1], top)
    while len(b) > 1:
        quotient, remainder = divide(a, b)
        (a, s), (b, t) = (b, t), (remainder, add(s, multiply([-n for n in quotient], t)))
    return divide([n / Fraction(b[0]) for n in t], hard)[1], hard


def substitution(top, bottom):
    """Returns the rule that works, and u."""
    g, power = distinct_factors(bottom), [1]
    while len(power) < len(bottom):
        power = multiply(power, g)
    if power == primitive(bottom) and primitive(top) == primitive(derivative(g)):
        return "g", g
    top, bottom = lowest_terms(top + [0], bottom)
    for k in range(len(bottom), 1, -1):
        if all(i % k == 0 for p in (top, bottom) for i, a in enumerate(reversed(p)) if a):
            return ("x^k", [1] + [0] * k) if len(unsplit(bottom[::k])) == 1 else None


def read_poly(text):
    terms = re.findall(r"(-?)(?=[\dx])(\d*)(x?)\^?(\d*)", text.replace(" ", ""))
    by_power = {int(power or len(x)): int(sign + (size or "1")) for sign, size, x, power in terms}
    return [by_power.get(power, 0) for power in range(max(by_power), -1, -1)]


def check(top, bottom, without, output):
    if len(unsplit(bottom)) == 1:
        assert output == without and "UNSOLVED" not in output and HINT not in output
        return "not needed"
    whole = substitution(top, bottom)
    found = whole or substitution(*unsolved_piece(top, bottom))
    assert "UNSOLVED" in without and without.endswith(HINT) == bool(found)
    if not found:
        assert output == without
        return "unsolved"

    assert "UNSOLVED" not in output and HINT not in output and "stays unsolved" not in output
    assert [read_poly(u) for u in re.findall(r"\d\. (?:Substitute|Put back) u = (.*)", output)] == [found[1]] * 2
    before = output[:re.search(r"\n\d+\. Substitute", output).start()]
    if whole:
        assert without.startswith(before) and set(re.findall(r"^\d+\. (\w+)", before, re.M)) <= {"Cancel"}
    else:
        steps, _, _ = cut_at_answer(without)
        assert before == steps.replace("stays unsolved", "needs a substitution")
    numbers = re.findall(r"^(\d+)\. ", output, re.M)
    assert numbers == [str(n + 1) for n in range(len(numbers))]

    _, answer, _ = cut_at_answer(output)
    for bracket, inside in re.findall(r"ln([(|])([-+\dx^ ]+)[)|]", answer):
        has_zero = zero_counter(read_poly(inside))(Decimal("-inf"), Decimal("inf")) > 0
        assert (bracket == "|") == has_zero and not re.fullmatch(r"x\^\d+", inside)
        checked["bars" if has_zero else "no bars"] += 1
    return f"{found[0]} for the {'whole' if whole else 'piece'}"


rng = random.Random(1)
for _ in range(400):
    text, top, bottom = draw_fraction(rng)
    without, output = run(text), run(text, "--substitute")
    with showing(text, without, output):
        checked[check(*lowest_terms(top, bottom), without, output)] += 1

rules = ["g for the whole", "x^k for the whole", "g for the piece", "x^k for the piece"]
expect_kinds(checked, [*rules, "not needed", "unsolved", "bars", "no bars"], at_least=10)
