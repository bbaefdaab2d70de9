#!/usr/bin/env python3
"""Checks what the built program prints, in ways that share no code with it.

One substitutes the printed series exactly, with cos(k tau) written as (z^k + z^-k) / 2. One
integrates the motion numerically for many turns, and looks for drift from the series. And one
copies a series out as an untidy table with some slips in it, which `compare` has to find.
About a point, Python itself reads the force, and r/a is held against Bessel's closed form.
The period is multiplied by omega, and a pendulum's is held against the elliptic integral.
"""
import math
import os
import random
import re
import subprocess
from collections import defaultdict
from fractions import Fraction


def evaluate(printed, amplitude):
    total = Fraction(0)
    for term in printed.replace(" - ", " + -").split(" + "):
        sign, number, symbol, power = re.fullmatch(r"(-?)([\d/]*) ?(A?)\^?(\d*)", term).groups()
        total += Fraction(sign + (number or "1")) * amplitude ** (int(power or 1) if symbol else 0)
    return total


def equation(stiffness, forces):
    """Writes x'' + stiffness x + the sum of c eps^j x^p = 0, over each (c, j, p) in forces."""
    terms = "".join(f" + ({c}) eps^{j} x^{p}" for c, j, p in forces)
    return f"x'' + {stiffness} x{terms} = 0"


def derive(stiffness, forces, convention, order, amplitude, *options):
    return derive_text(equation(stiffness, forces), convention, order, amplitude, *options)


def derive_text(text, convention, order, amplitude, *options):
    command = ["derive", text, f"-n{order}", "--amplitude", convention]
    output = subprocess.check_output([os.environ["PROGRAM"], *command, *options], text=True)
    series = {"omega": {}, "omega^2": {}, "period": {}, "x": {}}
    for name, n, k, value in re.findall(r"^(\S+)\[(\d+),?(\d*)\] = (.*)$", output, re.M):
        series[name][int(n), int(k or 0)] = evaluate(value, amplitude)
    return series


def multiply(a, b, order):
    """Multiplies series whose keys are (power of eps, power of z)."""
    product = defaultdict(Fraction)
    for (m, j), u in a.items():
        for (n, k), v in b.items():
            if m + n <= order:
                product[m + n, j + k] += u * v
    return product


def measure(x, n, convention):
    at_zero = sum(v for (m, k), v in x.items() if m == n)
    at_pi = sum(v * (-1) ** abs(k) for (m, k), v in x.items() if m == n)
    measured = {"initial": at_zero, "fundamental": 2 * x[n, 1], "swing": (at_zero - at_pi) / 2}
    return measured[convention]


def check_exactly(stiffness, forces, convention, order, amplitude, *options):
    case = (stiffness, forces, convention, order, amplitude, *options)
    series = derive(*case)
    x = defaultdict(Fraction)
    for (n, k), value in series["x"].items():
        x[n, k] += value / 2
        x[n, -k] += value / 2

    square = multiply(series["omega"], series["omega"], order)
    assert square == series["omega^2"] and series["omega"][0, 0] == 1, case

    error = multiply(square, {(n, k): -k * k * stiffness * v for (n, k), v in x.items()}, order)
    for c, j, p in [(stiffness, 0, 1), *forces]:
        term = {(j, 0): c} if j <= order else {}
        for _ in range(p):
            term = multiply(term, x, order)
        for key, value in term.items():
            error[key] += value
    assert not any(error.values()), case

    for n in range(order + 1):
        assert measure(x, n, convention) == (amplitude if n == 0 else 0), case


def check_period(text, convention, order, amplitude, *options):
    case = (text, convention, order, amplitude, *options)
    series = derive_text(*case, "--period")
    assert list(series["period"]) == [(n, 0) for n in range(order + 1)], case
    product = multiply(series["period"], series["omega"], order)
    assert product == {(n, 0): n == 0 for n in range(order + 1)}, case
    assert {**series, "period": {}} == derive_text(*case), case


def check_comparison(rng, units, stiffness, forces, convention, order, amplitude, *options):
    """The table's numbers are worked out here, from the series that's symbolic in A."""
    series = derive(stiffness, forces, convention, order, amplitude, *options)
    if units == "absolute":
        root = Fraction(math.isqrt(stiffness.numerator), math.isqrt(stiffness.denominator))
        omega = series["omega"] if root**2 == stiffness else {}  # Else it's no fraction.
        series["omega"] = {key: root * v for key, v in omega.items()}
        series["omega^2"] = {key: stiffness * v for key, v in series["omega^2"].items()}

    series["x"].setdefault((order, 99), Fraction(0))
    rows = [(None, f"amplitude: {convention}"), (None, f"A = {amplitude}"), (None, "# x[0,1] = 5")]
    rows.append((None, f"frequency: {units}"))
    for place, name in enumerate(series):
        for (n, k), value in series[name].items():
            is_wrong = rng.random() < 0.1
            value += Fraction(is_wrong, 10**30)
            factor = rng.randint(1, 99)
            label = f"x[{n},{k}]" if name == "x" else f"{name}[{n}]"
            text = f"{label} = {value.numerator * factor}/{value.denominator * factor}"
            rows.append(((n, place, k) if is_wrong else None, text))

    rng.shuffle(rows)
    ends = ["\n", "\r\n", "\r"]
    table = "".join(text + rng.choice(["", " # seen"]) + rng.choice(ends) for _, text in rows)
    wrong = sorted((rank, line) for line, (rank, _) in enumerate(rows, 1) if rank)

    command = [os.environ["PROGRAM"], "compare", equation(stiffness, forces), "-"]
    result = subprocess.run(command, input=table.encode(), capture_output=True)
    report = result.stdout.decode()
    found = [int(line) for line in re.findall(r"^line (\d+):", report, re.M)]
    assert found == [line for _, line in wrong], (command, table)
    assert f"Compared {len(rows) - 4} entries" in report, (command, table)
    assert result.returncode == (1 if wrong else 0), (command, table)


def largest_drift(stiffness, forces, convention, order, eps=0.05, step=0.005, steps=60_000):
    series = derive(stiffness, forces, convention, order, Fraction(1))
    omega = math.sqrt(stiffness) * sum(float(v) * eps**n for (n, _), v in series["omega"].items())

    def predicted(t):
        return sum(float(v) * eps**n * math.cos(k * omega * t) for (n, k), v in series["x"].items())

    def pull(x):
        return -stiffness * x - sum(c * eps**j * x**p for c, j, p in forces)

    x, v, drift = predicted(0), 0.0, 0.0
    for i in range(1, steps + 1):  # Runge-Kutta-Nystrom, of the fourth order.
        a = pull(x)
        b = pull(x + step / 2 * v + step**2 / 8 * a)
        c = pull(x + step * v + step**2 / 2 * b)
        x, v = x + step * v + step**2 / 6 * (a + 2 * b), v + step / 6 * (a + 4 * b + c)
        if i % 100 == 0:
            drift = max(drift, abs(x - predicted(i * step)))
    return drift


class Series:
    """A series through eps^order, with the keys of `multiply`, that Python's operators work on."""

    def __init__(self, terms, order):
        self.terms = {key: Fraction(v) for key, v in terms.items() if v and key[0] <= order}
        self.order = order

    def __add__(self, other):
        keys = self.terms.keys() | other.terms.keys()
        return Series({k: self.terms.get(k, 0) + other.terms.get(k, 0) for k in keys}, self.order)

    def __neg__(self):
        return Series({key: -v for key, v in self.terms.items()}, self.order)

    def __sub__(self, other):
        return self + -other

    def __mul__(self, other):
        return Series(multiply(self.terms, other.terms, self.order), self.order)

    def __pow__(self, exponent):
        return math.prod([self] * exponent, start=Series({(0, 0): 1}, self.order))

    def __truediv__(self, other):  # By the geometric series.
        scale = Series({(0, 0): 1 / other.terms.get((0, 0), 0)}, self.order)
        ratio, total = other**0 - other * scale, other**0
        for _ in range(self.order):
            total = other**0 + ratio * total
        return self * total * scale


def value_of(formula, x):
    python = re.sub(r"(?<![\^\d])\d+", r"number(\g<0>)", formula).replace("^", "**")
    eps = Series({(1, 0): 1}, x.order)
    return eval(python, {"x": x, "eps": eps, "number": lambda n: Series({(0, 0): n}, x.order)})


def random_formula(rng, depth):
    if depth == 0:
        return rng.choice(["x", "x", "eps", str(rng.randint(1, 4))])
    a, b = random_formula(rng, depth - 1), random_formula(rng, rng.randrange(depth))
    return rng.choice([f"({a} + {b})", f"({a} - {b})", f"{a}*{b}", f"{a}/({b})", f"({a})^2/x^3"])


def check_about(formula, center, convention, order, amplitude):
    """Tries x'' = the formula less its value at the center. Returns whether that oscillates."""
    case = (formula, center, convention, order, amplitude)
    try:
        rest = value_of(formula, Series({(0, 0): center}, 0)).terms.get((0, 0), 0)
        # The power of z marks the part that comes from moving x.
        stiffness = -value_of(formula, Series({(0, 0): center, (1, 1): 1}, 1)).terms.get((1, 1), 0)
        refusal = None if stiffness > 0 else "has to oscillate"
    except ZeroDivisionError:
        rest, refusal = 0, "division by zero"

    force = f"{formula} - ({rest})"
    if refusal:
        command = [os.environ["PROGRAM"], "derive", f"x'' = {force}", f"--about={center}", "-n1"]
        result = subprocess.run(command, capture_output=True, text=True)
        assert result.returncode == 2 and refusal in result.stderr, case
        return False

    check_period(f"x'' = {force}", convention, order, amplitude, f"--about={center}")

    # The next order of x is needed to settle the last omega, and has to leave the rest alone.
    series, longer = (
        derive_text(f"x'' = {force}", convention, n, amplitude, f"--about={center}")
        for n in [order, order + 1]
    )
    for name, entries in longer.items():
        assert series[name] == {key: v for key, v in entries.items() if key[0] <= order}, case

    x = defaultdict(Fraction)
    for (n, k), value in longer["x"].items():
        x[n, k] += value / 2
        x[n, -k] += value / 2

    square = multiply(series["omega"], series["omega"], order)
    assert square == series["omega^2"] and series["omega"][0, 0] == 1, case
    left = multiply(square, {(n, k): -k * k * stiffness * v for (n, k), v in x.items()}, order + 1)
    assert Series(left, order + 1).terms == value_of(force, Series(x, order + 1)).terms, case

    assert Series(x, 0).terms == Series({(0, 0): center}, 0).terms, case
    for n in range(1, order + 2):
        assert measure(x, n, convention) == (amplitude if n == 1 else 0), case
    return True


def check_radius(order):
    """r/a is 1 + e^2/2 - 2 e times the sum of J_k'(k e) cos(k M) / k."""
    expected = {(0, 0): 1, (2, 0): Fraction(1, 2)}
    for k in range(1, order + 1):
        for m in range((order - k) // 2 + 1):
            n = k + 2 * m
            bessel = (-1) ** m * Fraction(k, 2) ** n / math.factorial(m) / math.factorial(k + m)
            expected[n, k] = -2 * n * bessel / k**2

    text = "x'' = (1 - eps^2)/x^3 - 1/x^2"
    series = derive_text(text, "initial", order, Fraction(-1), "--about=1", "--at=-1")
    assert series["x"] == expected
    assert series["omega"] == {(n, 0): n == 0 for n in range(order + 1)}


def check_pendulum(order):
    """Its period is the sum of (binomial(2 m, m) / 4^m)^2 sin(eps/2)^(2 m), in linear periods."""
    odd = range(1, order + 2, 2)
    sine = {n: Fraction((-1) ** (n // 2), math.factorial(n)) for n in odd}
    modulus = Series({(n, 0): sine[n] / 2**n for n in odd}, order)
    expected = Series({}, order)
    for m in range(order // 2 + 1):
        weight = Series({(0, 0): Fraction(math.comb(2 * m, m), 4**m) ** 2}, order)
        expected += weight * modulus ** (2 * m)

    text = "x''" + "".join(f" + ({c}) x^{n}" for n, c in sine.items()) + " = 0"
    series = derive_text(text, "initial", order, Fraction(1), "--about=0", "--period")
    assert Series(series["period"], order).terms == expected.terms


def main():
    rng = random.Random(1)

    def fraction(lowest):
        return Fraction(rng.randint(lowest, 9), rng.randint(1, 9))

    for convention in ["initial", "fundamental", "swing"]:
        check_exactly(1, [(1, 1, 3)], convention, 16, Fraction(3, 7))
        for _ in range(20):
            forces = [(fraction(-9), rng.randint(1, 3), rng.randint(0, 5)) for _ in range(3)]
            amplitude = fraction(-9)
            case = (fraction(1), forces, convention, rng.randint(0, 5), amplitude)
            check_exactly(*case)
            check_exactly(*case, f"--at={amplitude}")
            check_period(equation(*case[:2]), *case[2:])
            check_period(equation(*case[:2]), *case[2:], f"--at={amplitude}")
            check_comparison(rng, "relative", *case, "--period")
            for units in ["relative", "absolute"]:
                check_comparison(rng, units, *case)
                check_comparison(rng, units, case[0] ** 2, *case[1:])

        # That's over 60 turns. The first order has to drift visibly, or this would show nothing.
        forces = [(1, 1, 3), (-1, 1, 2), (1, 2, 0)]
        assert largest_drift(2, forces, convention, 10) < 1e-7
        assert largest_drift(2, forces, convention, 1) > 1e-3

    check_radius(20)
    check_pendulum(20)
    solved = 0
    for convention in ["initial", "fundamental", "swing"] * 100:
        center = Fraction(rng.randint(-4, 4), 2)
        formula = f"{random_formula(rng, 3)} - {random_formula(rng, 2)}"
        solved += check_about(formula, center, convention, rng.randint(0, 4), fraction(-9))
    assert solved > 50


main()
