"""Exact arithmetic on polynomials, each a list of coefficients with the leading one first."""
from fractions import Fraction


def add(p, q):
    total = [a + b for a, b in zip([0] * (len(q) - len(p)) + p, [0] * (len(p) - len(q)) + q)]
    while len(total) > 1 and total[0] == 0:
        total = total[1:]
    return total


def spread(p, k):
    """Puts x^k in place of x."""
    return [p[i // k] if i % k == 0 else 0 for i in range((len(p) - 1) * k + 1)]


def multiply(p, q):
    return [sum(a * q[k - i] for i, a in enumerate(p) if 0 <= k - i < len(q)) for k in range(len(p) + len(q) - 1)]


def divide(p, q):
    quotient = []
    while len(p) >= len(q):
        quotient.append(Fraction(p[0]) / q[0])
        p = [a - quotient[-1] * b for a, b in zip(p, q + [0] * len(p))][1:]
    while p and p[0] == 0:
        p = p[1:]
    return quotient, p


def gcd(p, q):
    return gcd(q, divide(p, q)[1]) if q else p


def derivative(p):
    return [a * (len(p) - 1 - i) for i, a in enumerate(p[:-1])]


def sign_at(p, x):
    if x.is_infinite():
        value = p[0] * (1 if x > 0 else -1) ** (len(p) - 1)
    else:
        value = sum(a * Fraction(x) ** i for i, a in enumerate(reversed(p)))
    return (value > 0) - (value < 0)


def zero_counter(p):
    """Returns a function that counts p's distinct zeros from one limit to another, ends included."""
    chain = [divide(p, gcd(p, derivative(p)))[0]]
    following = derivative(chain[0])
    while following:
        chain.append(following)
        following = [-a for a in divide(chain[-2], chain[-1])[1]]

    def changes(x):
        signs = [sign for each in chain if (sign := sign_at(each, x))]
        return sum(a != b for a, b in zip(signs, signs[1:]))

    return lambda low, high: changes(low) - changes(high) + (sign_at(chain[0], low) == 0)


def written(p):
    return "(" + "".join(f"{a:+}x^{len(p) - 1 - i}" for i, a in enumerate(p)) + ")"
