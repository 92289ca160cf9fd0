"""Some drawings for the scripts, and the steps that move them to and from the wall."""
import re

A = {"seed": 1, "company": "cousins", "line": "m1000,2000 4000,0 0,1000 -4000,0 0,1000 4000,0"}
B = {"seed": 2, "company": "cousins", "line": "m1500,5000 0,-3500 3000,0 0,3500"}
C = {**B, "company": "doubles"}

BY_SPOOL = {"47.60 m of 49 m left": "A", "25.00 m of 26 m left": "B", "20.00 m of 21 m left": "C"}
BY_LIKENESS = {"9.7": "A", "30.9": "B", "31.2": "C"}


def full_portrait(number):
    """This takes 62 of its 63 meters."""
    steps = [f"m{60 + number},200"]
    for row in range(70):
        steps += [f"{-20 if row % 2 else 20},{-22 if i % 2 else 22}" for i in range(292)] + ["0,100"]
    return {"seed": 95, "company": "neighbors", "line": " ".join(steps)}


def hang(tab, address, drawing):
    tab.open_drawing(address, drawing)
    tab.call_sitter()


def open_wall(tab):
    tab.click("Your wall")
    tab.wait_until("document.querySelector('.record[aria-busy=false]')")


def choose(tab, place):
    open_wall(tab)
    tab.run(f"document.querySelectorAll('.portrait')[{place}].click()")
    tab.wait_until("document.querySelector('.gallery')")


def whereabouts(tab):
    """Names what's on the easel, and what's on the wall, starting from any screen."""
    for label in ["Back to the wall", "Back to the studio"]:
        if label in tab.texts("button"):
            tab.click(label)
    tab.wait_until("document.querySelector('#sheet')")
    easel = BY_SPOOL.get(tab.texts(".spool p")[0], "")
    open_wall(tab)
    wall = [BY_LIKENESS[re.search(r"([\d.]+)%", it)[1]] for it in tab.texts(".portraits > li")]
    tab.click("Back to the studio")
    return easel, "".join(wall)
