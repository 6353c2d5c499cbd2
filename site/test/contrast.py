#!/usr/bin/env python3
"""Looks at the roll's pixels with forced colors, and as it's printed without background graphics."""
import itertools
import json
import sys

sys.dont_write_bytecode = True
from chromium import Page, note

FORCED = ["forced light", "forced dark"]

# This is WCAG's least contrast for a graphic, and about a third of the smallest mark's pixels.
LEAST_CONTRAST = 3
LEAST_PIXELS = 12

# Chromium leaves backgrounds out only as it makes the PDF, so this does the same on the screen.
DROP_BACKGROUNDS = """
for (const element of document.querySelectorAll("body, body *")) {
  if (getComputedStyle(element).printColorAdjust != "exact") element.style.background = "none"
}
document.documentElement.style.background = "white"
"""

# Labels one element of each kind, which its classes and its ancestors' decide, and gives the labels.
LABEL_KINDS = """selector => {
  const kind = element => element.matches("main") ? "" : `${kind(element.parentElement)} ${element.localName}.${[...element.classList].join(".")}`
  const kinds = new Map([...document.querySelectorAll(selector)].map(element => [kind(element), element]))
  for (const element of document.querySelectorAll("[data-kind]")) delete element.dataset.kind
  for (const [name, element] of kinds) element.dataset.kind = name
  return [...kinds.keys()]
}"""

faults = []


def expect(holds, fault):
    if not holds:
        faults.append(fault)


def set_look(page, look):
    features = {"prefers-reduced-motion": "reduce"}
    if look in FORCED:
        features |= {"forced-colors": "active", "prefers-color-scheme": look.split()[1]}
    page.call("Emulation.setEmulatedMedia", media="print" if look == "printed" else "screen",
              features=[{"name": name, "value": value} for name, value in features.items()])

    # Nothing may move between two pictures.
    while page.run("Boolean(document.querySelector('.playhead'))"):
        page.press("p")
    page.wait_for("!document.getAnimations().length")
    if look == "printed":
        page.run(DROP_BACKGROUNDS)
    page.paper = page.picture({**page.box(".grid"), "width": 1, "height": 1})[0]


def contrast(*pixels):
    def linear(byte):
        return byte / 255 / 12.92 if byte <= 10 else ((byte / 255 + 0.055) / 1.055) ** 2.4

    darker, lighter = sorted(0.2126 * linear(r) + 0.7152 * linear(g) + 0.0722 * linear(b) for r, g, b in pixels)
    return (lighter + 0.05) / (darker + 0.05)


def picture_with(page, box, selector, name, value):
    style = f"document.querySelector({json.dumps(selector)}).style"
    page.run(f"{style}.setProperty('{name}', '{value}', 'important')")
    picture = page.picture(box)
    page.run(f"{style}.removeProperty('{name}')")
    return picture


def around(page, selector):
    box = page.box(selector)
    return {"x": box["x"] - 8, "y": box["y"] - 8, "width": box["width"] + 16, "height": box["height"] + 16}


def ink(page, selector, box=None):
    """The pixels that this element makes stand out, from the paper and from whatever it covers."""
    box = box or around(page, selector)
    pairs = zip(page.picture(box), picture_with(page, box, selector, "visibility", "hidden"))
    return {i for i, (shown, hidden) in enumerate(pairs)
            if shown != hidden and min(contrast(shown, hidden), contrast(shown, page.paper)) >= LEAST_CONTRAST}


def is_readable(page, text):
    box = page.box(text)
    pairs = zip(page.picture(box), picture_with(page, box, text, "-webkit-text-fill-color", "transparent"))
    return sum(contrast(shown, hidden) >= 4.5 for shown, hidden in pairs if shown != hidden) >= 6


def are_unlike(a, b):
    """This goes by shape alone, as it has to for a printer with only black ink."""
    return len(a ^ b) >= max(LEAST_PIXELS, len(a | b) / 3)


def check_the_first_trio(page, look):
    def shapes(names):
        return {name: ink(page, f"{note(name)} span", around(page, note(name))) for name in names.split()}

    page.open("trio-1")
    set_look(page, look)
    dots, spots = shapes("E5@1 B4@3 E4@5 C4@7 A4@7 D5@9 C5@3 G4@6 D4@9"), shapes("F4@5 G4@5 A4@5")
    expect(len(ink(page, ".smudge")) >= LEAST_PIXELS, f"{look}: the smudge can't be seen")

    page.drag(note("C5@3"), note("G4@6"))
    page.wait_for("document.querySelector('.note .ball')")
    set_look(page, look)
    balls = shapes("C5@3 G4@6 D4@9")
    for name, shape in [*dots.items(), *spots.items(), *balls.items()]:
        expect(len(shape) >= LEAST_PIXELS, f"{look}: {name} can't be seen")
    for name in balls:
        text = page.run(f"document.querySelector({json.dumps(note(name))}).innerText")
        expect(text == "1" and is_readable(page, f"{note(name)} span"), f"{look}: {name} doesn't show its 1")
    for some, others in itertools.combinations([dots, spots, balls], 2):
        expect(all(are_unlike(a, b) for a in some.values() for b in others.values()),
               f"{look}: {' '.join(some)} look like {' '.join(others)}")


def one_of_each_kind(page, selector):
    return [f"[data-kind='{kind}']" for kind in page.run(f"({LABEL_KINDS})({json.dumps(selector)})")]


def check_every_mark(page, look):
    """Whatever is drawn on the roll has to show, apart from its ruling, and in print its lines."""
    def check(selector):
        set_look(page, look)
        for mark in one_of_each_kind(page, f":is({selector}):not(.trail *)" if look == "printed" else selector):
            expect(len(ink(page, mark)) >= LEAST_PIXELS, f"{look}: {mark} can't be seen")

    # This has a ball that's crossed out, one that's steady, an unfinished one, a miss and a hint.
    page.open("quartet-1")
    page.drag(note("G4@3"), note("B4@5"))
    page.click(".tray .pill")
    page.drag(note("E4@1"), note("D4@2"))
    for color, names in [("gold", "A4@3 C5@4"), ("green", "F4@2 G4@4")]:
        page.click(f"#choose-{color}")
        for name in names.split():
            page.click(note(name))
    page.press("h")
    page.wait_for("['.faint', '.steady', '.ring', '.miss', '.circled', '.restored'].every(it => document.querySelector(it))")
    check(".grid :not(svg, :has(*), .rulings line), .keys .black")
    for text in one_of_each_kind(page, ".tray .ball, .tray [aria-pressed=true] .summary" if look in FORCED else ".tray .ball"):
        expect(is_readable(page, text), f"{look}: {text} can't be read")

    page.open("quartet-1")
    page.press("h")
    page.press("h")
    page.wait_for("document.querySelector('.color-hint')")
    check(".color-hint *, .circled")

    page.open("octet-1")
    for number, plain in enumerate(page.run("[...document.querySelectorAll('.note:not(.smudged)')].map(it => it.ariaLabel)")[:8]):
        page.press(str(number + 1))
        page.click(note(plain))
    check(".note .ball")
    for ball in one_of_each_kind(page, ".note .ball"):
        expect(is_readable(page, ball), f"{look}: {ball} doesn't show its number")


def check_the_focus(page, look):
    """It has to show on every kind of control, and on a note be unlike a ring or a hint's circle."""
    def focus_on(control):
        box = around(page, control)
        before = page.picture(box)
        page.run(f"document.querySelector({json.dumps(control)}).focus()")
        page.wait_for("!document.getAnimations().length")
        changed = {i for i, pair in enumerate(zip(before, page.picture(box))) if contrast(*pair) >= LEAST_CONTRAST}
        page.run("document.activeElement.blur()")
        return changed

    page.open("trio-1")
    page.click(note("E4@5"))
    page.click(note("A4@7"))
    page.press("h")
    set_look(page, look)
    page.run("document.activeElement.blur()")
    for control in one_of_each_kind(page, "a, input, button:enabled"):
        expect(len(focus_on(control)) >= LEAST_PIXELS, f"{look}: the focus can't be seen on {control}")

    ring = ink(page, ".ring:last-child", around(page, note("D5@9")))
    circle = ink(page, ".circled", around(page, ".circled"))
    for a, b in itertools.combinations([ring, circle, focus_on(note("G4@6"))], 2):
        expect(are_unlike(a, b), f"{look}: a ring, a hint's circle and the focus don't all look different")


with Page() as page:
    for look in FORCED + ["printed"]:
        check_the_first_trio(page, look)
        check_every_mark(page, look)
    for look in FORCED:
        check_the_focus(page, look)

sys.exit("\n".join(faults) or None)
