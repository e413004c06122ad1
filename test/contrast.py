#!/usr/bin/env python3
"""Looks at the page's pixels with forced colors on, which a page test can't turn on."""
import itertools
import json

from chromium import Tab, check

# Two pictures differ plainly if this many pixels have changed by a third of the way from black to white.
PLAINLY = 30

# Defines `difference`, which counts those pixels in two PNGs of one size.
DIFFERENCE = """
async function pixels(png) {
    const picture = await createImageBitmap(new Blob([Uint8Array.from(atob(png), it => it.charCodeAt())]));
    const pen = new OffscreenCanvas(picture.width, picture.height).getContext("2d");
    pen.drawImage(picture, 0, 0);
    return pen.getImageData(0, 0, picture.width, picture.height).data;
}
async function difference(...pngs) {
    const [one, other] = await Promise.all(pngs.map(pixels));
    let count = 0;
    for (let at = 0; at < one.length; at += 4) {
        count += [0, 1, 2].some(color => Math.abs(one[at + color] - other[at + color]) > 85);
    }
    return count;
}"""


def open_in(browser, scheme, site):
    tab = Tab(browser, site=site)
    media = {"forced-colors": "active", "prefers-color-scheme": scheme}
    tab.call("Emulation.setEmulatedMedia", features=[{"name": k, "value": v} for k, v in media.items()])
    tab.resize(1280, 1400)
    tab.run(DIFFERENCE)
    return tab


def box_round(tab, element):
    box = tab.run(f"{element}.getBoundingClientRect().toJSON()")
    x, y, width, height = (round(box[side]) for side in ["x", "y", "width", "height"])
    return {"x": x - 8, "y": y - 8, "width": width + 16, "height": height + 16, "scale": 1}


def picture(tab, box):
    tab.run("document.getAnimations().forEach(it => it.finish())")
    return tab.call("Page.captureScreenshot", clip=box)["data"]


def differ(tab, one, other):
    return tab.run(f"difference({json.dumps(one)}, {json.dumps(other)})") >= PLAINLY


def protect_has_four_looks(browser):
    groups = [["B2", "C2", "A3"], ["B1", "D1", "B3", "D3"], ["C1"], ["A1", "A2", "D2", "C3"]]
    for site, scheme in enumerate(["light", "dark"]):
        tab = open_in(browser, scheme, site)
        tab.press("B2", "C2", "Check my marks", "Protect this table", "C1")

        # Without their counts and flags, only the cells' own looks can tell them apart.
        tab.run("document.querySelectorAll('.cell').forEach(it => it.replaceChildren())")
        looks = [
            (at, name, picture(tab, box_round(tab, tab.button(name)) | {"height": 50}))
            for at, group in enumerate(groups)
            for name in group
        ]
        for (group, name, look), (other_group, other, other_look) in itertools.combinations(looks, 2):
            is_different = differ(tab, look, other_look)
            assert is_different == (group != other_group), f"{scheme}: {name} and {other}, {is_different=}"

        assert tab.texts(".panel h2 + p") == [
            "The solid blanks leak in the original table. Press published counts to hide them too, "
            "until each solid blank could hold more than one number."
        ]


check(protect_has_four_looks)
