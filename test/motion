#!/usr/bin/env -S python3 -B
"""Checks what's painted while things move."""
import itertools

from chromium import differ, open_tab
from screens import open_pip, open_report

# Chromium paints a paused or slowed animation in another way than one that's running. So each is
# stretched as it starts, and runs on too slowly to see.
STRETCH = 10_000
STRETCH_ANIMATIONS = f"""new MutationObserver(() => {{
    for (const it of document.getAnimations().filter(it => !it.isStretched)) {{
        const {{ delay, duration }} = it.effect.getTiming()
        it.effect.updateTiming({{ delay: delay * {STRETCH}, duration: duration * {STRETCH} }})
        it.isStretched = true
    }}
}}).observe(document, {{ subtree: true, childList: true, attributes: true }})"""


def each_animation(tab, statement):
    tab.run(f"for (const it of document.getAnimations()) {{ {statement} }}")
    tab.run("new Promise(done => requestAnimationFrame(() => requestAnimationFrame(done)))")


def go_to(tab, ms):
    """Only go forward, since an animation that has ended is gone."""
    each_animation(tab, f"it.play(); it.currentTime = {ms * STRETCH}")


def rate_pip(tab):
    open_pip(tab, len)
    tab.wait_for(".dial ~ button:not([aria-disabled=true])")
    tab.run("window.setTimeout = () => 0")  # The cards then stay in their rows until they're asked.
    tab.click(".dial ~ button")
    tab.wait_for(".episode")


def expect_painted_as_styled(tab, what, moments):
    """Whatever moves is painted just where it would be if it were stopped there."""
    assert tab.run("document.getAnimations().length") > 0, f"nothing moves as {what}"
    for ms in moments:
        go_to(tab, ms)
        running = tab.picture().blocks()
        each_animation(tab, "it.pause()")
        wrong = [at for at, color in tab.picture().blocks().items() if differ(color, running[at])]
        assert not wrong, f"as {what}, the picture at {ms} ms is wrong near {wrong[0]}"


def expect_cards_turn_in_place(tab, what):
    frames = []
    for ms in range(50, 1000, 150):
        go_to(tab, ms)
        frames.append(tab.boxes(".episode"))

    places = frames[-1]
    for one, other in itertools.combinations(places, 2):
        assert any(one[side + 2] < other[side] or other[side + 2] < one[side] for side in (0, 1))

    for cards in frames:
        for card, place in zip(cards, places):
            is_inside = all(place[side] - 1 < card[side] <= card[side + 2] < place[side + 2] + 1
                            for side in (0, 1))
            assert is_inside or card[0] == card[2], f"as {what}, a card is out of its place"

    widths = [sum(right - left for left, _, right, _ in cards) for cards in frames]
    assert widths == sorted(set(widths)), f"the cards don't turn over as {what}"


def everything_moves_in_its_own_place(tab):
    open_pip(tab, lambda episodes: episodes.index("bell_treat", 1))
    tab.click("button.toggle + button")
    tab.wait_for(".ringing .treat")
    expect_painted_as_styled(tab, "a bell rings and a treat drops", (50, 150, 400))

    for show, what in ((open_report, "a report opens"), (rate_pip, "a rat is rated")):
        show(tab)
        expect_painted_as_styled(tab, what, (50, 200, 400, 600, 800))
        show(tab)
        expect_cards_turn_in_place(tab, what)

    in_rows = tab.boxes(".episode")
    tab.click(".segmented > :last-child")
    tab.wait_for(".sorted")
    expect_painted_as_styled(tab, "the cards are sorted", (200, 700, 1100))
    sliding = tab.boxes(".episode")
    go_to(tab, 2000)
    assert in_rows != sliding != tab.boxes(".episode"), "the cards don't slide into their piles"


def nothing_moves_with_reduced_motion(tab):
    tab.emulate({"prefers-reduced-motion": "reduce"})
    rate_pip(tab)
    tab.click(".segmented > :last-child")
    tab.wait_for(".sorted")
    assert tab.run("""document.querySelector('.sorting').getAnimations({ subtree: true })
        .every(it => it.effect.getTiming().duration == 0)""")


def no_card_covers_a_label(tab):
    open_report(tab)
    labels = tab.boxes(".pile-label:first-child")
    assert len(labels) == 2

    def labels_at(ms):
        go_to(tab, ms)
        picture = tab.picture()
        return [[picture.at(x, (top + bottom) / 2) for x in range(int(left), int(right))]
                for left, top, right, bottom in labels]

    moving = {ms: labels_at(ms) for ms in (100, 400, 700)}
    at_rest = labels_at(1000)
    for ms, seen in moving.items():
        assert seen == at_rest, f'"Bell, treat" is covered at {ms} ms'


with open_tab() as tab:
    tab.call("Page.addScriptToEvaluateOnNewDocument", source=STRETCH_ANIMATIONS)
    everything_moves_in_its_own_place(tab)
    no_card_covers_a_label(tab)
    nothing_moves_with_reduced_motion(tab)
