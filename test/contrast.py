#!/usr/bin/env python3
"""Plays the built page in a high-contrast theme, dark and light, and reads it from its pixels.

Such a theme replaces the page's colors and drops its shadows, so an element can be there, with the
right label and size, and still not be seen. Color alone counts for nothing here.
"""
import base64
import itertools

from browser.chromium import blank_tab
from browser.tour import open_page, tour

MORSE = dict(zip(
    "ABCDEFGHIJKLMNOPQRSTUVWXYZ",
    ".- -... -.-. -.. . ..-. --. .... .. .--- -.- .-.. -- -. --- .--. --.- .-. ... - ..- ...- .-- "
    "-..- -.-- --..".split(),
))

THEMES = ["dark", "light"]

# The least contrast that WCAG allows for a shape.
CLEAR_CONTRAST = 3

CUT_OUT = """async (png, selector, margin) => {
  const bytes = Uint8Array.from(atob(png), it => it.charCodeAt());
  const picture = await createImageBitmap(new Blob([bytes]));
  const pen = new OffscreenCanvas(picture.width, picture.height).getContext("2d");
  pen.drawImage(picture, 0, 0);
  const linear = value => value <= 10 ? value / 3295 : ((value + 14) / 269) ** 2.4;
  return [...document.querySelectorAll(selector)].map(element => {
    const box = element.getBoundingClientRect();
    const [x, y] = [box.x, box.y].map(it => Math.round(it) - margin);
    const [width, height] = [box.width, box.height].map(it => Math.round(it) + 2 * margin);
    const { data } = pen.getImageData(x, y, width, height);
    const at = i => .2126 * linear(data[i]) + .7152 * linear(data[i + 1]) + .0722 * linear(data[i + 2]);
    return Array.from({ length: height }, (_, row) =>
      Array.from({ length: width }, (_, column) => at(4 * (row * width + column))));
  });
}"""

# Marks each element in view that has no words, or that has a ::before. It leaves out the stage's
# picture, which keeps its colors, and the fields, which the browser draws in the theme's own way.
MARK_SHAPES = """async pseudo => {
  const all = [...(document.querySelector("dialog") ?? document).querySelectorAll("*")];
  const views = await new Promise(resolve => {
    const observer = new IntersectionObserver(views => { resolve(views); observer.disconnect(); });
    all.forEach(it => observer.observe(it));
  });
  const isShape = it => pseudo
    ? getComputedStyle(it, pseudo).content !== "none"
    : it.matches("svg, :empty:not(svg *)");
  const shapes = views
    .filter(view => view.intersectionRatio > .99 && view.boundingClientRect.height >= 1)
    .map(view => view.target)
    .filter(it => isShape(it) && !it.closest(".stage, input"));
  for (const it of document.querySelectorAll("*")) it.toggleAttribute("data-shape", shapes.includes(it));
  return [...document.querySelectorAll("[data-shape]")].map(it => it.cloneNode().outerHTML);
}"""

SET_STYLE = """text => {
  document.adoptedStyleSheets = [new CSSStyleSheet()];
  document.adoptedStyleSheets[0].replaceSync(text);
}"""


def set_theme(tab, theme):
    features = {"forced-colors": "active", "prefers-color-scheme": theme} if theme else {}
    features["prefers-reduced-motion"] = "reduce"
    listed = [{"name": name, "value": value} for name, value in features.items()]
    tab.call("Emulation.setEmulatedMedia", features=listed)


def pictures(tab, selector, margin=0):
    """Each match as rows of luminance, once the dancers and everything else have come to rest."""
    tab.wait_for(".dancer.ruby.resting")
    tab.wait_for(".dancer.player.resting")
    tab.hover_nothing()
    tab.run("() => document.getAnimations().forEach(it => it.cancel())")
    if not tab.run("selector => !!document.querySelector(selector)", selector):
        return []
    return tab.run(CUT_OUT, base64.b64encode(tab.screenshot()).decode(), selector, margin)


def contrast(a, b):
    return (max(a, b) + 0.05) / (min(a, b) + 0.05)


def ink(picture):
    """The pixels that stand out from the one in the corner."""
    return {
        (x, y)
        for y, row in enumerate(picture)
        for x, pixel in enumerate(row)
        if contrast(pixel, picture[0][0]) >= CLEAR_CONTRAST
    }


def steps_seen(tab, selector):
    """Reads each dot and dash by its shape. One that's missing or hollow is a question mark."""

    def read(pixels):
        columns, rows = {x for x, _ in pixels}, {y for _, y in pixels}
        if len(rows) < 3 or len(pixels) < 0.6 * len(columns) * len(rows):
            return "?"
        return "-" if len(columns) >= 2 * len(rows) else "."

    return "".join(read(ink(picture)) for picture in pictures(tab, selector, margin=1))


def look_unlike(a, b):
    return len(a ^ b) > 0.15 * len(a | b)


def assert_told_apart(kinds, shapes):
    assert len(kinds) == len(shapes)
    for (kind, shape), (other, other_shape) in itertools.combinations(zip(kinds, shapes), 2):
        assert kind == other or look_unlike(shape, other_shape), f"{kind} looks like {other}"


def gaps_seen(tab):
    """Just the middle of each gap, since it reaches halfway over the steps on either side."""
    return [
        ink([row[len(row) // 2 - 10:len(row) // 2 + 10] for row in picture])
        for picture in pictures(tab, ".gap")
    ]


def check_board(tab):
    tab.click("Playbill", "HAT")
    tab.press(*"se")
    assert (seen := steps_seen(tab, ".rhythm i")) == ".....--", f"HAT's steps are {seen}"
    assert_told_apart(["none", "none", "letter", "letter", "none", "none"], gaps_seen(tab))
    assert steps_seen(tab, ".chart i") == "".join(MORSE.values()), "the chart has no Morse code"

    ground = pictures(tab, ".chart", margin=1)[0][0][0]
    keys = zip(MORSE, pictures(tab, ".chart button"))
    lit = [letter for letter, key in keys if contrast(key[6][6], ground) >= CLEAR_CONTRAST]
    assert lit == ["A", "E", "W"], f"the letters that stand out are {lit}"

    words = tab.texts(".entry b")
    seat = f".entries li:nth-child({words.index('SEAT') + 1})"
    tab.run("seat => document.querySelector(seat).scrollIntoView({ block: 'nearest' })", seat)
    assert steps_seen(tab, f"{seat} i") == ".....--", "SEAT has no steps in the word book"

    tab.click("After step 4: letter break")
    assert_told_apart(["none", "none", "letter", "word", "none", "none"], gaps_seen(tab))


def check_stars_and_pads(tab):
    tab.click("Start the show")
    tab.press(*"net", "Enter", "Enter", *"sew", "Enter")
    tab.click("Playbill", "STEP")
    tab.click("Playbill")
    tea, hat, _, water, *_ = map(ink, pictures(tab, ".billing .star"))
    assert_told_apart(["gold", "silver", "empty"], [tea, hat, water])
    tab.click("Close", "Your own word")
    tab.press(*"rain")
    assert (seen := steps_seen(tab, ".rhythm i")) == ".-..-..-.", f"RAIN's steps are {seen}"
    assert (seen := steps_seen(tab, ".pads i")) == ".-", f"Toe and Heel show {seen}"


def shapes_drawn(tab, selector, hiding):
    """For each match, the contrast of each pixel with what's there when `hiding` is hidden."""
    shown = pictures(tab, selector)
    tab.run(SET_STYLE, f"{hiding} {{ visibility: hidden }}")
    hidden = pictures(tab, selector)
    tab.run(SET_STYLE, "")
    return [
        list(map(contrast, itertools.chain(*with_it), itertools.chain(*without_it)))
        for with_it, without_it in zip(shown, hidden)
    ]


def check_shapes(tab, place):
    """Whatever is drawn without words in the ordinary look stands out in both themes too."""
    for pseudo in ["", "::before"]:
        set_theme(tab, None)
        names = tab.run(MARK_SHAPES, pseudo)
        drawn = {}
        for theme in [None, *THEMES]:
            set_theme(tab, theme)
            drawn[theme] = shapes_drawn(tab, "[data-shape]", f"[data-shape]{pseudo}")
        for theme in THEMES:
            for name, ordinary, themed in zip(names, drawn[None], drawn[theme], strict=True):
                usual, seen = (sum(it >= CLEAR_CONTRAST for it in each) for each in (ordinary, themed))

                # An outline will do in place of a filled shape, and has about a third of its ink.
                is_lost = max(ordinary, default=1) > 1.2 and seen <= usual / 4
                assert not is_lost, f"{name}{pseudo} is lost in {place}, in a {theme} theme"


def check_kinds(tab):
    """No two kinds of gap, or of star, that show together have the same shape."""
    kinds = """selector => [...document.querySelectorAll(selector)]
      .map(it => `${it.className} ${it.dataset.pause ?? ""}`)"""
    stars = ".billing .star, .stars .star"
    for theme in THEMES:
        set_theme(tab, theme)
        assert_told_apart(tab.run(kinds, stars), list(map(ink, pictures(tab, stars))))
        if not tab.run(kinds, "dialog"):
            assert_told_apart(tab.run(kinds, ".gap"), gaps_seen(tab))


for theme, check in itertools.product(THEMES, [check_board, check_stars_and_pads]):
    with blank_tab() as tab:
        set_theme(tab, theme)
        open_page(tab)
        check(tab)

with blank_tab() as tab:
    tab.resize(1280, 1100)
    open_page(tab)
    for place in tour(tab):
        check_shapes(tab, place)
        check_kinds(tab)
