#!/usr/bin/env python3
"""Reads the built program's working as a person would, and checks its equations numerically.

This shares no code with the program, so it also catches a right answer that's written out wrongly.
"""
import random
import re
from collections import Counter
from decimal import Decimal

from checking import expect_kinds, showing
from program import cut_at_answer, function, number, read_value, rounded, run
from substitutable import draw_fraction

# Each base, with its real roots.
BASES = {
    "x": [0], "x-1": [1], "3x+2": [-2 / 3], "x^2+1": [], "2x^2-2x+5": [], "x^2+x+1": [], "9x^2+8": [],
    "x^2-2": [-(2**0.5), 2**0.5], "4x^2-2x-1": [(1 - 5**0.5) / 4, (1 + 5**0.5) / 4],
    "x^3-2": [2 ** (1 / 3)], "x^4+1": [],
}
POINTS = [Decimal("-1.9"), Decimal("0.3"), Decimal("2.7")]


def derivative(text):
    """Differentiates a printed sum numerically, where an integral sign just comes off."""
    parts = re.findall(r"(\([\d/]+\) |\d+ )?∫ (.*?) dx", text)
    signs = re.findall(r"(- ?)?(?:\([\d/]+\) |\d+ )?∫", text)
    rest = function(re.sub(r"∫ .*? dx", "(0)", text))
    inner = [function(f"{sign}{times}({body})") for sign, (times, body) in zip(signs, parts)]
    h = Decimal("1e-25")
    return lambda x: sum(f(x) for f in inner) + (rest(x + h) - rest(x - h)) / (2 * h)


def area(f, a, b, steps=1000):
    """Integrates by Simpson's rule."""
    h = (b - a) / steps
    return h / 3 * sum(f(a + i * h) * (1 if i in (0, steps) else 4 if i % 2 else 2) for i in range(steps + 1))


def expect_close(checked, kind, a, b, tolerance=1e-30):
    assert abs(a - b) / max(1, abs(a)) <= tolerance, f"{kind}: {a} isn't {b}"
    checked[kind] += 1


def check_equations(checked, output):
    unknowns = {name: number(value) for name, value in re.findall(
        r"(?:so|give|,) ([A-Z](?:_\d+)?) = (-?[\d/]+)(?=[,.])", output)}
    for line in output.replace("\n   = ", " = ").splitlines():
        line = line.strip()
        if match := re.fullmatch(r"Put x = (\S+): (.*) = (.*), so .*", line):
            expect_close(checked, "substitution", number(match[2]), function(match[3], unknowns)(0))
        elif match := re.fullmatch(r"(?:So |By [^,]*, )?∫ (?!from)(.*?) dx = (.*?)(?: \+ [CK])?", line):
            for x in POINTS:
                expect_close(checked, "integral", function(match[1])(x), derivative(match[2])(x))
        elif " = " in line and not re.search(r"∫|zero|These give", line):
            left, right = (function(side, unknowns) for side in line.split(": ")[-1].split(" = "))
            for x in POINTS:
                expect_close(checked, "identity", left(x), right(x))


def check_definite(checked, output, given, roots, start, end):
    _, answer, _ = cut_at_answer(output)
    has_pole = any(min(start, end) <= root <= max(start, end) for root in roots)
    assert ("DIVERGES" in answer) == has_pole
    if has_pole:
        checked["divergent"] += 1
        return
    value, unsolved, approximate = read_value(answer)
    if unsolved:
        _, _, integrand = unsolved
        value += area(function(integrand), start, end)
    expect_close(checked, "value", value, area(given, start, end), 1e-6)
    if approximate:
        assert approximate == rounded(value)
        checked["decimal"] += 1
    if printed := re.search(r"[FI]\(x\) = (.*)", output):
        for at, value in re.findall(r"^ *[FI]\(([-\d/]+)\) = (.*)", output, re.M):
            expect_close(checked, "limit", function(printed[1])(number(at)), number(value))


def check_infinite(checked, output, given, has_pole):
    far = Decimal(10) ** 40
    dies_away = abs(given(far) * far) < 1e-20
    assert ("DIVERGES" in output) == (has_pole or not dies_away)
    for sign, value in re.findall(r"[FI]\((-?)∞\) = (.*), taking", output):
        antiderivative = function(re.search(r"[FI]\(x\) = (.*)", output)[1])
        expect_close(checked, "infinity", antiderivative(-far if sign else far), number(value))


def check_substitution(checked, output):
    before, definition, differential, in_u, after = re.fullmatch(
        r"(.*)\. Substitute u = (.*?)\n(.*?)\n(.*)\. Put back u = \2\n(.*)", output, re.S).groups()
    slope, old, new = map(function, re.fullmatch(
        r"   du = (.*) dx, so ∫ (.*) dx = ∫ (.*) dx", re.sub(r"u(?! =)", "x", differential)).groups())
    for x in POINTS:
        expect_close(checked, "differential", slope(x), derivative(definition)(x))
        expect_close(checked, "integrand", old(x), new(function(definition)(x)) * slope(x))

    # Each variable has its own unknowns.
    assert not re.search(r"\bd?x\b", in_u) and not re.search(r"\bd?u\b", after)
    for part in [before, re.sub(r"(?<![a-zA-Z])(d|[A-Z]|)u\b", r"\1x", in_u), after]:
        check_equations(checked, part)


def check_random_fractions(rng):
    checked = Counter()
    for _ in range(300):
        bases = rng.sample(list(BASES), rng.randint(1, 3))
        below = "".join(f"({base})^{rng.choice([1, 1, 2, 3])}" for base in bases)
        # By Eisenstein's criterion this has no factor of lower degree, so it cancels none of the bases.
        above = rng.choice(["1", "-5", "x+7", "2x^2-7x+14", "3x^4+7x^2-21", "x^7-7x+7"])
        text = f"({above})/({rng.choice([1, 1, -2, 3])}{below})"
        start, end = (Decimal(n) / 2 for n in rng.sample(range(-6, 7), 2))
        output = run(text)
        with showing(text, output):
            assert ("UNSOLVED" in output) == ("x^3-2" in bases or "x^4+1" in bases)
            for x in POINTS:
                expect_close(checked, "reading", function(text)(x), function(output.splitlines()[0][2:-3])(x))
            check_equations(checked, output)

        roots = [root for base in bases for root in BASES[base]]
        output = run(text, "--from", str(start), "--to", str(end))
        with showing(text, start, end, output):
            check_definite(checked, output, function(text), roots, start, end)

        output = run(text, "--from", str(start), "--to", "inf" if start > 0 else "-inf")
        with showing(text, start, output):
            has_pole = any(root >= start if start > 0 else root <= start for root in roots)
            check_infinite(checked, output, function(text), has_pole)

    kinds = ["reading", "identity", "substitution", "integral", "divergent", "value", "decimal", "limit", "infinity"]
    expect_kinds(checked, kinds, at_least=50)


def check_with_substitute(rng):
    checked = Counter()
    for _ in range(200):
        text, _, _ = draw_fraction(rng)
        output = run(text, "--substitute")
        with showing(text, output):
            if "Substitute" in output:
                check_substitution(checked, output)

    expect_kinds(checked, ["differential", "integrand", "identity", "substitution", "integral"], at_least=50)


generator = random.Random(1)
check_random_fractions(generator)
check_with_substitute(generator)
