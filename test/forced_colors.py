#!/usr/bin/env -S python3 -B
"""In high contrast, light or dark, the yarns, the marks and the awards can all be seen."""
import json

from chromium import new_browser

PINK = (255, 125, 140)
YARNS = GOLD, RED, BLUE, GREEN, GRAY = [(255, 197, 61), (179, 41, 58), (47, 63, 151), (23, 134, 122), (185, 180, 196)]


def set_colors(tab, scheme):
    """`scheme` is "light" or "dark" for forced colors, or None for the page's own."""
    forced = {"forced-colors": "active", "prefers-color-scheme": scheme} if scheme else {}
    features = {"prefers-reduced-motion": "reduce", **forced}
    tab.call("Emulation.setEmulatedMedia", features=[{"name": k, "value": v} for k, v in features.items()])
    tab.wait_for(f"matchMedia('(forced-colors: active)').matches == {json.dumps(bool(scheme))}")


def fly(tab):
    tab.click("#fly")
    tab.click("[aria-label='Skip to the end']")
    tab.wait_for("document.querySelector('.result').checkVisibility({ visibilityProperty: true })")


def pictures(tab, selector):
    matches = f"document.querySelectorAll({json.dumps(selector)})"
    return [tab.pixels(f"{matches}[{i}]") for i in range(tab.run(f"{matches}.length"))]


def yarn_in(picture):
    return max(YARNS, key=picture.count) if set(picture) & set(YARNS) else None


def is_distinct(color, other):
    return max(abs(a - b) for a, b in zip(color, other)) > 48


def solid_stars(tab):
    """How many stars on each course's tab have ink at their middle, unlike their corner."""
    counts = []
    for course in range(5):
        stars = f"[role=tab]:nth-child({course + 1}) .awards span"
        width = round(tab.run(f"document.querySelector('{stars}').getBoundingClientRect().width"))
        spacing = 2
        counts.append(sum(
            is_distinct(star[len(star) // width // 2 * width + (width - spacing) // 2], star[0])
            for star in pictures(tab, stars)))
    return counts


def check_first_flights(tab):
    fly(tab)
    assert [PINK in it for it in pictures(tab, ".opened")] == [True] * 8, "the opened crossings have no dots"
    assert PINK in pictures(tab, ".key i")[0], "the key has no dot"
    assert [yarn_in(it) for it in pictures(tab, ".spool.warp")] == [RED] * 2 + [GOLD] * 4 + [RED] * 2
    assert [yarn_in(it) for it in pictures(tab, ".yarn")] == YARNS
    assert [yarn_in(it) for it in pictures(tab, "#square-1-8, #square-3-10")] == [BLUE, GREEN]
    assert solid_stars(tab) == [0] * 5

    plain = pictures(tab, "#square-3-8")
    tab.click("[aria-label^='Inspect stop 3']")
    tab.wait_for("document.querySelector('#square-3-8 .stretch')")
    assert sum(map(is_distinct, plain[0], pictures(tab, "#square-3-8")[0])) > 50, "a stretch doesn't show"

    tab.visit("?course=orchard&pattern=g1r2g1r3-b12b13b12b13b12b3")
    fly(tab)
    assert solid_stars(tab) == [3, 0, 0, 0, 0]


# Finds one element of each kind that hasn't been seen yet, among a selector's matches.
FIND_KINDS = """parts => {
    const kind = it => [it.tagName, it.classList, it.ariaPressed, it.ariaSelected, it.style.getPropertyValue("--dye")]
    window.kinds = [...new Map([...document.querySelectorAll(parts)].map(it => [`${kind(it)}`, it]))]
        .filter(([kind, it]) => !window.seen?.has(kind) && it.checkVisibility({ visibilityProperty: true }))
    window.seen = new Set([...window.seen ?? [], ...kinds.map(([kind]) => kind)])
    return kinds.map(([kind]) => kind)
}"""

# Each takes away one thing that an element may be showing, if it has that.
TRIALS = {
    "itself": "it.style.visibility = 'hidden'",
    "its yarn": "it.style.getPropertyValue('--dye') && !it.style.setProperty('--dye', 'magenta')",
    "its being on": "it.ariaPressed == 'true' && (it.ariaPressed = 'false')",
    "its being chosen": "it.ariaSelected == 'true' && (it.ariaSelected = 'false')",
    "its award": "it.matches('li') && it.classList.replace('won', 'none')",
    **{f"its {name} mark": f"it.classList.replace('{name}', 'none')" for name in ["opened", "lost", "raised", "under"]},
}


def pixels_that_show(tab, element, trial):
    """How many pixels change clearly in a trial, or None if the trial doesn't apply."""
    tab.run(f"window.it = {element}; window.was = it.cloneNode()")
    restore = """for (const name of ["class", "aria-pressed", "aria-selected"]) {
        if (was.hasAttribute(name)) it.setAttribute(name, was.getAttribute(name))
    }
    it.style.cssText = was.style.cssText"""
    if not tab.run(f"Boolean({trial})"):
        return None
    without = tab.pixels("it", margin=4)
    tab.run(restore)
    return sum(map(is_distinct, without, tab.pixels("it", margin=4)))


def faded_kinds(tab, parts):
    """Whatever shows in the page's own colors, and has lost most of that in forced ones."""
    kinds = tab.run(f"({FIND_KINDS})({json.dumps(parts)})")
    assert kinds
    shown = {}
    for scheme in [None, "light", "dark"]:
        set_colors(tab, scheme)
        shown[scheme] = {
            (kind, name): pixels_that_show(tab, f"kinds[{i}][1]", trial)
            for i, kind in enumerate(kinds) for name, trial in TRIALS.items()
        }
    return [
        f"{kind} doesn't show {name} in {scheme} forced colors"
        for (kind, name), own in shown[None].items() for scheme in ["light", "dark"]
        if own and shown[scheme][kind, name] < min(own / 2, 20)
    ]


def check_every_kind(tab):
    """The carpet wins awards, and loses threads to both thorns and crows."""
    tab.visit("?course=thicket&pattern=g1r3g1r3-b12b13b12b1b12b3")
    fly(tab)
    tab.click(".toll")
    faded = []
    for stop in [2, 5]:
        tab.click(f"[aria-label^='Inspect stop {stop}']")
        faded += faded_kinds(tab, ".paper *, .yarns *, .key *, [role=tab], .awards *, .result li, .inspect")

    # Here the loom is at work.
    tab.click("#fly")
    tab.wait_for("document.querySelector('.raised') && !document.querySelector('#fly').click()")
    faded += faded_kinds(tab, ".paper *")
    tab.click("[aria-label='How to play']")
    faded += faded_kinds(tab, "figure span")
    assert not faded, "\n".join(faded)


with new_browser() as browser:
    check_every_kind(*browser.open(""))

for scheme in ["light", "dark"]:
    with new_browser() as browser:
        [tab] = browser.open("")
        set_colors(tab, scheme)
        check_first_flights(tab)
