#!/usr/bin/env -S python3 -B
"""Checks what's painted on paper and with forced colors, where a browser drops backgrounds."""
from chromium import differ, open_tab
from screens import open_own_class, open_pip, open_report, open_shared_class

FORCED = {"forced-colors": "active"}
DARK = {"prefers-color-scheme": "dark"}
MEDIA = {
    "on paper": ("print", {}),
    "on paper, from a dark contrast theme": ("print", FORCED | DARK),
    "in a light contrast theme": ("", FORCED),
    "in a dark contrast theme": ("", FORCED | DARK),
}

# Finds each shape that has a background and no words, so that its paint is all there is to it.
FIND_MARKS = """window.marks = [...document.querySelectorAll('main *')]
    .flatMap(it => [[it, null], [it, '::before'], [it, '::after']])
    .filter(([it, part]) => {
        const style = getComputedStyle(it, part)
        const is_wordless = part ? style.content == '""' && style.position == 'absolute'
            : !it.textContent.trim() && !it.matches('textarea, [readonly]')
        return is_wordless && it.getBoundingClientRect().width > 0
            && (style.backgroundColor != 'rgba(0, 0, 0, 0)' || style.backgroundImage != 'none')
    }); marks.length"""

MEASURE_MARKS = """marks.map(([it, part]) => {
    let { x, y, width, height } = it.getBoundingClientRect()
    if (part) {
        const style = getComputedStyle(it, part)
        x += parseFloat(style.left), y += parseFloat(style.top)
        width = parseFloat(style.width), height = parseFloat(style.height)
    }
    return [(it.className || it.id || it.localName) + (part ?? ''), x, y, width, height]
})"""


def pictures(tab):
    """Gives a picture of the page in each medium, and meanwhile lays it out for that medium."""
    for where, (media, features) in MEDIA.items():
        tab.emulate(features, media)
        picture = tab.printout() if media else tab.picture()
        yield where, picture
    tab.emulate({})


def middle(box):
    return (box[0] + box[2]) / 2, (box[1] + box[3]) / 2


def colors_along(picture, bar):
    """The color in the middle of each sixth of a bar."""
    return [picture.at(bar[0] + (bar[2] - bar[0]) * (sixth + 0.5) / 6, middle(bar)[1])
            for sixth in range(6)]


def a_class_has_its_dots_and_bars(tab):
    for where, picture in pictures(tab):
        blank = picture.at(*middle(tab.boxes(".useless header")[0]))
        for bell, ratings in (("useless", [-30, 0, 10, 25, 50, 80]),
                              ("stingy", [10, 25, 40, 45, 50, 70])):
            # A dot is looked for beside its middle, where the true effect's line isn't.
            y = middle(tab.boxes(f".{bell} .dot")[0])[1]
            ticks = [middle(tick)[0] for tick in tab.boxes(f".{bell} .tick")]
            dotted = [rating for rating in range(-100, 101, 5) if differ(
                blank, picture.at(ticks[0] + (ticks[-1] - ticks[0]) * (rating + 100) / 200 + 5, y))]
            assert dotted == ratings, f"{where}, the {bell} bell has dots at {dotted}"

        raises = colors_along(picture, tab.boxes(".piles .bar")[0])
        assert [differ(color, raises[5]) for color in raises] == [True] * 5 + [False], where
        alone, among, rest = colors_along(picture, tab.boxes(".given .bar")[5])[:3]
        assert differ(alone, among) and differ(among, rest) and differ(alone, rest), where


def every_mark_shows(tab):
    """Whatever is drawn by a background alone leaves some ink along most of its length."""
    tab.run("document.activeElement.blur()")
    tab.run(FIND_MARKS)
    missing = set()
    for where, picture in pictures(tab):
        blank = picture.at(2, 20)
        for name, x, y, width, height in tab.run(MEASURE_MARKS):
            # A tick's top is left out, since it lies on its scale.
            rows = range(int(y + height / 2), int(y + height) + 2)
            inked = sum(any(differ(blank, picture.at(column, row), by=20) for row in rows)
                        for column in range(round(x), round(x + width)))
            if inked < width / 2:
                missing.add(f"{name} {where}")
    return missing


def a_pale_word_keeps_its_background(tab):
    tab.emulate({}, "print")
    badge = tab.boxes(".fits .standing")[0]
    assert differ(tab.printout().at(badge[0] + 5, middle(badge)[1]), (255, 255, 255))
    tab.emulate({})


def open_question(tab):
    open_pip(tab, len)


def open_whole_report(tab):
    open_report(tab, height=3600)


with open_tab() as tab:
    lost = set()
    for show in (open_question, open_whole_report, open_own_class, open_shared_class):
        show(tab)
        lost |= every_mark_shows(tab)
    assert not lost, f"these don't show: {'; '.join(sorted(lost))}"

    for show in (open_own_class, open_shared_class):
        show(tab)
        a_class_has_its_dots_and_bars(tab)

    open_whole_report(tab)
    a_pale_word_keeps_its_background(tab)
