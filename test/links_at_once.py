#!/usr/bin/env -S python3 -B
"""Links that are opened together, in tabs that really race, are all kept."""
import time

from chromium import new_browser

COURSES = ["orchard", "thicket", "strait", "bazaar", "tour"]

# Each has its own number of threads, which tells them apart on the page.
PATTERNS = {count: "g1" + "r2" * (count - 1) + "-b1b2" for count in range(2, 7)}


def threads_on_loom(tab):
    return len(tab.texts(".spool.warp"))


def check(courses, gap):
    links = list(zip(courses, PATTERNS))
    with new_browser() as browser:
        tabs = browser.open(*[f"?course={course}&pattern={PATTERNS[count]}" for course, count in links], gap=gap)
        for tab in tabs:
            tab.wait_for("!location.search && document.body.textContent.includes('A shared pattern is on')")
        time.sleep(1)
        shown = [threads_on_loom(tab) for tab in tabs]

        tab = tabs[0]
        tab.call("Page.bringToFront")
        tab.visit("")
        for (course, count), before in zip(links, shown):
            tab.click(f"[role=tab]:nth-child({COURSES.index(course) + 1})")
            assert threads_on_loom(tab) == before, f"a reload changed {course}"
            if courses.count(course) == 1:
                assert before == count, f"{course} doesn't have its link's pattern"
            elif before != count:
                tab.click(".loom [aria-haspopup]")
                book = tab.texts("[role=menuitem]")
                assert any(f"({count} × 2)" in title for title in book), f"{course} lost a link's pattern"
                tab.click(".loom [aria-haspopup]")


for gap in [0, 0.05]:
    check(["thicket", "strait"], gap)
    check(["thicket", "thicket"], gap)
check(COURSES, 0)
check(["tour"] * 5, 0)
