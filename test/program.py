"""Runs the built program, and reads the notation that it prints. This shares no code with it."""
import os
import re
import subprocess
from decimal import Decimal, getcontext

getcontext().prec = 80  # The printed terms can cancel in more digits than a float has.


def run(*arguments):
    return subprocess.run([os.environ["PROGRAM"], *arguments], check=True, capture_output=True, encoding="utf-8").stdout


def arctan(y):
    for _ in range(8):
        y /= 1 + (1 + y * y).sqrt()
    return 256 * sum(y * (-y * y) ** n / (2 * n + 1) for n in range(1, 20)) + 256 * y


FUNCTIONS = dict(ln=Decimal.ln, sqrt=Decimal.sqrt, abs=abs, arctan=arctan)
NAMES = dict(FUNCTIONS, Decimal=Decimal, pi=4 * arctan(Decimal(1)))


def number(text):
    return function(text)(0)


def function(text, unknowns={}):
    """Turns the printed notation into a function of x, by the usual rules of precedence."""
    text = re.sub(r"ln\|([^|]*)\|", r"ln(abs(\1))", text)
    text = re.sub(r"√(\d+)", r"sqrt(\1)", text)
    code, after_value = "", False
    for token in re.findall(r"\d+|arctan|sqrt|abs|ln|A_\d+|\S", text):
        if after_value and token not in "+-/^)":
            code += "*"
        code += f"Decimal({token})" if token.isdigit() else {"^": "**", "π": "pi"}.get(token, token)
        after_value = token not in FUNCTIONS and token not in "+-/^("
    return eval("lambda x: " + code, dict(NAMES, **unknowns))
