#!/usr/bin/env python3
"""Checks that --brief prints the line that an instructor would cut out of the full working."""
import random
from collections import Counter

from program import run
from substitutable import draw_fraction

LIMITS = ["-inf", "-7", "-1/2", "0", "1", "2.5", "9", "inf"]
checked = Counter()


def cut_out(working):
    """Returns the kind of answer, its result, and the tag that should follow that."""
    answer, *notes = working.split("\nAnswer\n   ")[1].splitlines()
    tag = ["", " (UNSOLVED)", " (UNSOLVED: add --substitute)"][len(notes)]
    problem, rest = answer.split(" dx ", 1)
    if rest.startswith("DIVERGES: "):
        return "pole" if "blows up" in rest else "too slow", "DIVERGES", tag
    if rest.startswith("converges, but "):
        return "not separately", problem + " dx", tag
    if rest == "= 0, because the limits are equal.":
        return "equal limits", "0", tag
    kind = "value" if problem.startswith("∫ from ") else "terms and " + rest[-1]
    return kind, rest.removeprefix("= ").replace("K", "C"), tag


rng = random.Random(1)
for _ in range(300):
    text, _, _ = draw_fraction(rng)
    intervals = [["--from", rng.choice(LIMITS), "--to", rng.choice(LIMITS)], ["--from", "9", "--to", "inf"]]
    for limits in [[], *intervals]:
        for option in [[], ["--substitute"]]:
            arguments = [text, *limits, *option]
            kind, result, tag = cut_out(run(*arguments))
            line = run(*arguments, "--brief")
            assert line == f"{result}{tag}\n", (arguments, line, result, tag)
            assert ("∫" in line) == bool(tag), (arguments, line)
            checked[kind, tag] += 1

# Three kinds never have a tag. The other four come with either tag, and three of those without one.
assert len(checked) == 14, checked
