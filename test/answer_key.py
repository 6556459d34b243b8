#!/usr/bin/env python3
"""Checks that --brief prints the line that an instructor would cut out of the full working."""
import random
from collections import Counter

from checking import expect_kinds
from program import cut_at_answer, run
from substitutable import draw_fraction

LIMITS = ["-inf", "-7", "-1/2", "0", "1", "2.5", "9", "inf"]
TAGS = [" (UNSOLVED)", " (UNSOLVED: add --substitute)"]
checked = Counter()


def cut_out(working):
    """Returns the kind of answer, its result, and the tag that should follow that."""
    _, answer, notes = cut_at_answer(working)
    tag = ["", *TAGS][len(notes)]
    problem, rest = answer.split(" dx ", 1)
    if rest.startswith("DIVERGES: "):
        return "pole" if "blows up" in rest else "too slow", "DIVERGES", tag
    if rest.startswith("converges, but "):
        return "not separately", problem + " dx", tag
    if rest == "= 0, because the limits are equal.":
        return "equal limits", "0", tag
    kind = "value" if problem.startswith("∫ from ") else "terms and " + rest[-1]
    return kind, rest.removeprefix("= ").replace("K", "C"), tag


rng = random.Random(1)
for _ in range(300):
    text, _, _ = draw_fraction(rng)
    intervals = [["--from", rng.choice(LIMITS), "--to", rng.choice(LIMITS)], ["--from", "9", "--to", "inf"]]
    for limits in [[], *intervals]:
        for option in [[], ["--substitute"]]:
            arguments = [text, *limits, *option]
            kind, result, tag = cut_out(run(*arguments))
            line = run(*arguments, "--brief")
            assert line == f"{result}{tag}\n", (arguments, line, result, tag)
            assert ("∫" in line) == bool(tag), (arguments, line)
            checked[kind, tag] += 1

results = ["value", "terms and C", "terms and K"]
untagged = [(kind, "") for kind in [*results, "pole", "too slow", "equal limits"]]
tagged = [(kind, tag) for kind in [*results, "not separately"] for tag in TAGS]
expect_kinds(checked, untagged + tagged, at_least=1)
