"""Draws fractions that a substitution solves, and near misses that it doesn't."""
from polynomials import add, derivative, multiply, spread, written


def draw_poly(rng, degree):
    return [rng.choice([1, 1, 1, 2, -3])] + [rng.randint(-4, 4) for _ in range(degree)]


def product(polys):
    return multiply(polys[0], product(polys[1:])) if polys else [1]


def draw_derivative_over_power(rng):
    g = product([draw_poly(rng, degree) for degree in rng.choice([[3], [4], [4], [6], [1, 3], [2, 4]])])
    return multiply([rng.choice([1, -2, 5])], derivative(g)), product([g] * rng.randint(1, 3) + [[rng.randint(1, 3)]])


def draw_in_power_of_x(rng):
    k = rng.choice([2, 2, 3, 4])
    bases = [rng.choice([[1, 0], draw_poly(rng, rng.choice([1, 2, 2, 2, 3]))]) for _ in range(rng.randint(1, 2))]
    bottom = product(bases + rng.choice([[], [], bases[:1]]) + [draw_poly(rng, rng.randint(1, 2))])
    return spread(draw_poly(rng, rng.choice([0, 0, 1, 3])), k) + [0] * (k - 1), spread(bottom, k)


def draw_fraction(rng):
    """Returns the text to type, the numerator and the denominator."""
    top, bottom = rng.choice([draw_derivative_over_power, draw_in_power_of_x])(rng)
    if rng.random() < 0.1:
        top = add(top, [top[0] * 7])
    if rng.random() < 0.4:
        above, below = draw_poly(rng, rng.choice([0, 0, 1])), draw_poly(rng, rng.randint(0, 2))
        top, bottom = add(multiply(top, below), multiply(above, bottom)), multiply(bottom, below)
    return f"{written(top)}/{written(bottom)}", top, bottom
