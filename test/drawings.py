"""The drawings that the scripts start from. site/src/drawings.tests has the same ones."""
import itertools

A = {"seed": 1, "company": "cousins", "line": "m1000,2000 4000,0 0,1000 -4000,0 0,1000 4000,0"}
B = {"seed": 2, "company": "cousins", "line": "m1500,5000 0,-3500 3000,0 0,3500"}
C = {**B, "company": "doubles"}
LIKE_NO_FACE = {"seed": 12, "company": "cousins", "line": "m0,0 6000,0 0,100 -6000,0"}

# This is how the page's words tell A, B and C apart, on the easel and on the wall.
BY_SPOOL = {"47.60 m of 49 m left": "A", "25.00 m of 26 m left": "B", "20.00 m of 21 m left": "C"}
BY_LIKENESS = {"9.7": "A", "30.9": "B", "31.2": "C"}


def full_portrait(number):
    """This takes 62 of its 63 meters."""
    steps = [f"m{60 + number},200"]
    for row in range(70):
        steps += [f"{-20 if row % 2 else 20},{-22 if i % 2 else 22}" for i in range(292)] + ["0,100"]
    return {"seed": 95, "company": "neighbors", "line": " ".join(steps)}


def points_of(line):
    """Reads a saved line. Each point is a complex number, x + yj."""
    return list(itertools.accumulate(complex(*map(int, step.split(","))) for step in line[1:].split()))
