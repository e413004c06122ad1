#!/usr/bin/env python3
"""Looks at the page's pixels with forced colors on, which a page test can't turn on."""
import itertools
import json

from chromium import Tab, check, expect

# Two pictures differ plainly if this many pixels have changed by a third of the way from black to white.
PLAINLY = 30

# Defines `difference`, which counts those pixels in two PNGs of one size.
DIFFERENCE = """
async function pixels(png) {
    const picture = await createImageBitmap(new Blob([Uint8Array.from(atob(png), it => it.charCodeAt())]));
    const pen = new OffscreenCanvas(picture.width, picture.height).getContext("2d");
    pen.drawImage(picture, 0, 0);
    return pen.getImageData(0, 0, picture.width, picture.height).data;
}
async function difference(...pngs) {
    const [one, other] = await Promise.all(pngs.map(pixels));
    let count = 0;
    for (let at = 0; at < one.length; at += 4) {
        count += [0, 1, 2].some(color => Math.abs(one[at + color] - other[at + color]) > 85);
    }
    return count;
}"""


def open_in(browser, scheme, site, stored=None):
    tab = Tab(browser, stored, site)
    media = {"forced-colors": "active", "prefers-color-scheme": scheme}
    tab.call("Emulation.setEmulatedMedia", features=[{"name": k, "value": v} for k, v in media.items()])
    tab.resize(1280, 1400)
    tab.run(DIFFERENCE)
    return tab


def box_round(tab, element):
    box = tab.run(f"{element}.getBoundingClientRect().toJSON()")
    x, y, width, height = (round(box[side]) for side in ["x", "y", "width", "height"])
    return {"x": x - 8, "y": y - 8, "width": width + 16, "height": height + 16, "scale": 1}


def picture(tab, box):
    tab.run("document.getAnimations().forEach(it => it.finish())")
    return tab.call("Page.captureScreenshot", clip=box)["data"]


def differ(tab, one, other):
    return tab.run(f"difference({json.dumps(one)}, {json.dumps(other)})") >= PLAINLY


def protect_has_four_looks(browser):
    groups = [["B2", "C2", "A3"], ["B1", "D1", "B3", "D3"], ["C1"], ["A1", "A2", "D2", "C3"]]
    for site, scheme in enumerate(["light", "dark"]):
        tab = open_in(browser, scheme, site)
        tab.press("B2", "C2", "Check my marks", "Protect this table", "C1")

        # Without their counts and flags, only the cells' own looks can tell them apart.
        tab.run("document.querySelectorAll('.cell').forEach(it => it.replaceChildren())")
        looks = [
            (at, name, picture(tab, box_round(tab, tab.button(name)) | {"height": 50}))
            for at, group in enumerate(groups)
            for name in group
        ]
        for (group, name, look), (other_group, other, other_look) in itertools.combinations(looks, 2):
            is_different = differ(tab, look, other_look)
            assert is_different == (group != other_group), f"{scheme}: {name} and {other}, {is_different=}"

        assert tab.texts(".panel h2 + p") == [
            "The solid blanks leak in the original table, and those with an unbroken outline are safe. "
            "Press published counts to hide them too, until each solid blank could hold more than one number."
        ]
        tab.call("Emulation.setEmulatedMedia", features=[])
        expect(lambda: tab.texts(".panel h2 + p")[0].split(" in ")[0], "The red blanks leak")


# Each of these means something, so the page has to look different once the script takes it away.
SIGNS = {
    ".cell.on-show": "it.classList.remove('on-show')",
    ".cell.hinted": "it.classList.remove('hinted')",
    ".cell .narrow-flag": "it.style.visibility = 'hidden'",
    ".cell .seal": "it.style.visibility = 'hidden'",
    ".shift": "it.style.visibility = 'hidden'",
    ".leftover": "it.style.visibility = 'hidden'",
    ".links line": "it.style.visibility = 'hidden'",
    "[data-band=added]": "it.style.visibility = 'hidden'",
    "[data-band=taken]": "it.style.visibility = 'hidden'",
    "rect[data-band=taken]": "it.dataset.band = 'added'",
    ".total[aria-pressed=true]": "it.style.fontSize = 0",
    ".chips [aria-pressed=true]": "it.ariaPressed = false",
    ".filling[aria-pressed=true]": "it.ariaPressed = false",
    ".rungs [aria-pressed=true]": "it.ariaPressed = false",
}

# E5 gives away C5, and C2 leaks by rows against columns. The square at A1 is narrow.
COUNTS = [1, 2, 20, 21, 30, 1, 1, 5, 22, 31, 23, 24, 6, 7, 32, 25, 26, 1, 2, 33, 27, 28, 4, 29, 3]
TABLE = {"shape": {"rows": 5, "columns": 5}, "counts": COUNTS, "is_blank": [count < 10 for count in COUNTS]}
SAVE = {"drill": json.dumps({"progress": {}, "round": {"seed": 1, "level": 1, "table": TABLE}})}

# The presses that lead from each screen to the next.
SCREENS = [
    ["A1", "Pencil in what’s left"],
    ["Check my marks", "C5", "Next step"],
    ["C2"],
    ["C3", "Greatest C3 = 7"],
    ["Protect this table", "D1", "Hint"],
    ["Check my repair", "C5", "Next step"],
]


def shows(tab, selector, script):
    """Whether the script plainly changes how the first match looks. It's undone afterward."""
    element = f"document.querySelector({json.dumps(selector)})"
    box = box_round(tab, element)
    before = picture(tab, box)
    tab.run(f"var it = {element}, was = it.cloneNode(); {script}")
    after = picture(tab, box)
    tab.run("for (const name of it.getAttributeNames()) it.setAttribute(name, was.getAttribute(name) ?? '')")
    return differ(tab, before, after)


def whatever_has_a_meaning_shows(browser):
    """On each screen, every ink can be read and told from the others there, and every sign shows."""
    failures, met = set(), set()
    for site, scheme in enumerate(["light", "dark"]):
        tab = open_in(browser, scheme, site, SAVE)
        for labels in SCREENS:
            tab.press(*labels)
            inks = sorted(set(tab.run("[...document.querySelectorAll('.cell')].map(it => it.dataset.ink)")))
            changes = [(f"[data-ink={ink}]", "it.style.fontSize = 0") for ink in inks]
            for ink, other in itertools.combinations(inks, 2):
                changes.append((f"[data-ink={ink}]", f"it.dataset.ink = '{other}'"))
            changes += [(sign, script) for sign, script in SIGNS.items() if tab.texts(sign)]
            met |= {selector for selector, _ in changes}
            for selector, script in changes:
                if not shows(tab, selector, script):
                    failures.add(f"{scheme}: {selector} after {script}")

    assert not failures, "these look no different:\n" + "\n".join(sorted(failures))
    assert len(met - set(SIGNS)) == 9 and met >= set(SIGNS), f"only these were met: {met}"


check(protect_has_four_looks, whatever_has_a_meaning_shows)
