#!/usr/bin/env python3
"""Looks at the roll's pixels with forced colors, and as it's printed without background graphics."""
import collections
import itertools
import json
import sys

sys.dont_write_bytecode = True
from chromium import Page, note

FORCED = ["forced light", "forced dark"]

# This is WCAG's least contrast for a graphic, and about a third of the smallest mark's pixels.
LEAST_CONTRAST = 3
LEAST_PIXELS = 12

# Chromium leaves backgrounds out only as it makes the PDF, so this does the same on the screen.
DROP_BACKGROUNDS = """
for (const element of document.querySelectorAll("body, body *")) {
  if (getComputedStyle(element).printColorAdjust != "exact") element.style.background = "none"
}
document.documentElement.style.background = "white"
"""

faults = []


def expect(holds, fault):
    if not holds:
        faults.append(fault)


def set_look(page, look):
    features = {"prefers-reduced-motion": "reduce"}
    if look in FORCED:
        features |= {"forced-colors": "active", "prefers-color-scheme": look.split()[1]}
    page.call("Emulation.setEmulatedMedia", media="print" if look == "printed" else "screen",
              features=[{"name": name, "value": value} for name, value in features.items()])

    # Nothing may move between two pictures.
    page.wait_for("!document.querySelector('.playhead') && !document.getAnimations().length")
    if look == "printed":
        page.run(DROP_BACKGROUNDS)


def contrast(*pixels):
    def linear(byte):
        return byte / 255 / 12.92 if byte <= 10 else ((byte / 255 + 0.055) / 1.055) ** 2.4

    darker, lighter = sorted(0.2126 * linear(r) + 0.7152 * linear(g) + 0.0722 * linear(b) for r, g, b in pixels)
    return (lighter + 0.05) / (darker + 0.05)


def picture_with(page, box, selector, name, value):
    style = f"document.querySelector({json.dumps(selector)}).style"
    page.run(f"{style}.setProperty('{name}', '{value}', 'important')")
    picture = page.picture(box)
    page.run(f"{style}.removeProperty('{name}')")
    return picture


def around(page, selector):
    box = page.box(selector)
    return {"x": box["x"] - 8, "y": box["y"] - 8, "width": box["width"] + 16, "height": box["height"] + 16}


def ink(page, selector, box=None):
    """The pixels that this element makes stand out from the paper. Covering a line doesn't count."""
    box = box or around(page, selector)
    corner = {**page.box(".grid"), "width": 4, "height": 4}
    [(paper, _)] = collections.Counter(page.picture(corner)).most_common(1)
    pairs = zip(page.picture(box), picture_with(page, box, selector, "visibility", "hidden"))
    return {i for i, (shown, hidden) in enumerate(pairs) if shown != hidden and contrast(shown, paper) >= LEAST_CONTRAST}


def is_number_readable(page, ball):
    box = page.box(ball)
    pairs = zip(page.picture(box), picture_with(page, box, ball, "font-size", "0"))
    return sum(contrast(shown, hidden) >= 4.5 for shown, hidden in pairs if shown != hidden) >= 6


def are_unlike(a, b):
    """This goes by shape alone, as it has to for a printer with only black ink."""
    return len(a ^ b) >= max(LEAST_PIXELS, len(a | b) / 3)


def check_the_first_trio(page, look):
    def shapes(names):
        return {name: ink(page, f"{note(name)} span", around(page, note(name))) for name in names.split()}

    page.open("trio-1")
    set_look(page, look)
    dots, spots = shapes("E5@1 B4@3 E4@5 C4@7 A4@7 D5@9 C5@3 G4@6 D4@9"), shapes("F4@5 G4@5 A4@5")
    expect(len(ink(page, ".smudge")) >= LEAST_PIXELS, f"{look}: the smudge can't be seen")

    page.drag(note("C5@3"), note("G4@6"))
    page.wait_for("document.querySelector('.note .ball')")
    set_look(page, look)
    balls = shapes("C5@3 G4@6 D4@9")
    for name, shape in [*dots.items(), *spots.items(), *balls.items()]:
        expect(len(shape) >= LEAST_PIXELS, f"{look}: {name} can't be seen")
    for name in balls:
        text = page.run(f"document.querySelector({json.dumps(note(name))}).innerText")
        expect(text == "1" and is_number_readable(page, f"{note(name)} span"), f"{look}: {name} doesn't show its 1")
    for some, others in itertools.combinations([dots, spots, balls], 2):
        expect(all(are_unlike(a, b) for a in some.values() for b in others.values()),
               f"{look}: {' '.join(some)} look like {' '.join(others)}")


with Page() as page:
    for look in FORCED + ["printed"]:
        check_the_first_trio(page, look)

sys.exit("\n".join(faults) or None)
