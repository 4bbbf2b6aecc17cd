#!/usr/bin/env -S python3 -B
"""Checks what's painted on paper and with forced colors, where a browser drops backgrounds."""
import json

from chromium import differ, open_tab

CODES = ["0e784e34.4812_80_50_50_90_40_10", "dee5df3a.206_50_10_15_0_20_20",
         "d7a6ec18.31_40_0_10_-10_-50_-20", "9d285ced.719600_10_25_-20_15_-30_5",
         "29e8d309.58_-30_70_90_-85_100_-100", "83666dc3.77_45_25_-10_20_-65_-20"]

FORCED = {"forced-colors": "active"}
DARK = {"prefers-color-scheme": "dark"}
MEDIA = {
    "on paper": ("print", {}),
    "on paper, from a dark contrast theme": ("print", FORCED | DARK),
    "in a light contrast theme": ("", FORCED),
    "in a dark contrast theme": ("", FORCED | DARK),
}


def pictures(tab):
    """Gives a picture of the page in each medium, and meanwhile lays it out for that medium."""
    for where, (media, features) in MEDIA.items():
        tab.emulate(features, media)
        picture = tab.printout() if media else tab.picture()
        yield where, picture
    tab.emulate({})


def open_own_class(tab):
    tab.resize(1280, 2400)
    tab.visit("/?class", "textarea")
    tab.run(f"""document.querySelector('textarea').select()
        document.execCommand('insertText', false, {json.dumps(CODES)}
            .map(code => '/?report=' + code).join('\\n'))""")
    tab.wait_for(".dot")


def open_shared_class(tab):
    open_own_class(tab)
    link = tab.run("document.querySelector('.class-link input').value")
    tab.visit(link.removeprefix(tab.origin), ".dot")


def middle(box):
    return (box[0] + box[2]) / 2, (box[1] + box[3]) / 2


def colors_along(picture, bar):
    """The color in the middle of each sixth of a bar."""
    return [picture.at(bar[0] + (bar[2] - bar[0]) * (sixth + 0.5) / 6, middle(bar)[1])
            for sixth in range(6)]


def a_class_has_its_dots_and_bars(tab):
    for where, picture in pictures(tab):
        blank = picture.at(*middle(tab.boxes(".useless header")[0]))
        for bell, ratings in (("useless", [-30, 0, 10, 25, 50, 80]),
                              ("stingy", [10, 25, 40, 45, 50, 70])):
            # A dot is looked for beside its middle, where the true effect's line isn't.
            y = middle(tab.boxes(f".{bell} .dot")[0])[1]
            ticks = [middle(tick)[0] for tick in tab.boxes(f".{bell} .tick")]
            dotted = [rating for rating in range(-100, 101, 5) if differ(
                blank, picture.at(ticks[0] + (ticks[-1] - ticks[0]) * (rating + 100) / 200 + 5, y))]
            assert dotted == ratings, f"{where}, the {bell} bell has dots at {dotted}"

        raises = colors_along(picture, tab.boxes(".piles .bar")[0])
        assert [differ(color, raises[5]) for color in raises] == [True] * 5 + [False], where
        alone, among, rest = colors_along(picture, tab.boxes(".given .bar")[5])[:3]
        assert differ(alone, among) and differ(among, rest) and differ(alone, rest), where


with open_tab() as tab:
    for show in (open_own_class, open_shared_class):
        show(tab)
        a_class_has_its_dots_and_bars(tab)
