"""Runs the built program, and reads the notation that it prints. This shares no code with it."""
import os
import re
import subprocess
from decimal import Decimal, getcontext

getcontext().prec = 80  # The printed terms can cancel in more digits than a float has.


def run(*arguments):
    return subprocess.run([os.environ["PROGRAM"], *arguments], check=True, capture_output=True, encoding="utf-8").stdout


def cut_at_answer(output):
    """Returns the steps, the answer's first line, and the list of notes below that."""
    steps, rest = output.split("\nAnswer\n   ")
    answer, *notes = rest.splitlines()
    return steps, answer, notes


def read_value(answer):
    """Takes a definite integral's answer apart.

    Returns the value of its solved part, any integral that remains as (from, to, integrand), and the
    text of any decimal.
    """
    exact, _, decimal = answer.split(" dx = ", 1)[1].partition(" ≈ ")
    unsolved = re.search(r"∫ from (\S+) to (\S+) of (.*) dx", exact)
    if not unsolved:
        return number(exact), None, decimal
    return number(exact.replace(unsolved[0], "0")), unsolved.groups(), decimal


def arctan(y):
    for _ in range(8):
        y /= 1 + (1 + y * y).sqrt()
    return 256 * sum(y * (-y * y) ** n / (2 * n + 1) for n in range(1, 20)) + 256 * y


FUNCTIONS = dict(ln=Decimal.ln, sqrt=Decimal.sqrt, abs=abs, arctan=arctan)
NAMES = dict(FUNCTIONS, Decimal=Decimal, pi=4 * arctan(Decimal(1)))


def number(text):
    return function(text)(0)


def function(text, unknowns={}):
    """Turns the printed notation into a function of x, by the usual rules of precedence."""
    text = re.sub(r"ln\|([^|]*)\|", r"ln(abs(\1))", text)
    text = re.sub(r"√(\d+)", r"sqrt(\1)", text)
    code, after_value = "", False
    for token in re.findall(r"\d+|arctan|sqrt|abs|ln|A_\d+|\S", text):
        if after_value and token not in "+-/^)":
            code += "*"
        code += f"Decimal({token})" if token.isdigit() else {"^": "**", "π": "pi"}.get(token, token)
        after_value = token not in FUNCTIONS and token not in "+-/^("
    return eval("lambda x: " + code, dict(NAMES, **unknowns))


def rounded(value):
    """Writes a Decimal as the program should."""
    if abs(value) >= Decimal("0.00001"):
        places = 10
    else:
        places = min(5 - value.adjusted(), 30) if value else 30
    nearest = round(value, places)
    return f"{nearest or abs(nearest):f}"


def stands_for(decimal):
    """Returns the ends of the range of numbers that should be printed as this decimal."""
    places = len(re.fullmatch(r"-?\d+\.(\d{10,30})", decimal)[1])
    size, unit = abs(Decimal(decimal)), Decimal(10) ** -places
    low, high = size - unit / 2, size + unit / 2
    if places < 30:
        low = max(low, unit * 10**5)
    if places > 10:
        high = min(high, unit * 10**6)
    assert low < high and (size or decimal[0] != "-"), decimal
    return (-high, -low) if decimal[0] == "-" else (low, high)
