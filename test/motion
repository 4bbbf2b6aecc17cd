#!/usr/bin/env -S python3 -B
"""Checks what's painted while things move."""
from chromium import open_tab

# Chromium paints a paused or slowed animation in another way than one that's running. So each is
# stretched as it starts, and runs on too slowly to see.
STRETCH = 10_000
STRETCH_ANIMATIONS = f"""new MutationObserver(() => {{
    for (const it of document.getAnimations().filter(it => !it.isStretched)) {{
        const {{ delay, duration }} = it.effect.getTiming()
        it.effect.updateTiming({{ delay: delay * {STRETCH}, duration: duration * {STRETCH} }})
        it.isStretched = true
    }}
}}).observe(document, {{ subtree: true, childList: true, attributes: true }})"""


def each_animation(tab, statement):
    tab.run(f"for (const it of document.getAnimations()) {{ {statement} }}")
    tab.run("new Promise(done => requestAnimationFrame(() => requestAnimationFrame(done)))")


def go_to(tab, ms):
    each_animation(tab, f"it.play(); it.currentTime = {ms * STRETCH}")


def open_report(tab):
    tab.resize(1280, 1400)
    tab.visit("/?report=0e784e34.4812_80_50_50_90_40_10", ".episode")


def no_card_covers_a_label(tab):
    open_report(tab)
    labels = tab.boxes(".pile-label:first-child")
    assert len(labels) == 2

    def labels_at(ms):
        go_to(tab, ms)
        picture = tab.picture()
        return [[picture.at(x, (top + bottom) / 2) for x in range(int(left), int(right))]
                for left, top, right, bottom in labels]

    moving = {ms: labels_at(ms) for ms in (100, 400, 700)}
    at_rest = labels_at(1000)
    for ms, seen in moving.items():
        assert seen == at_rest, f'"Bell, treat" is covered at {ms} ms'


with open_tab() as tab:
    tab.call("Page.enable")
    tab.call("Page.addScriptToEvaluateOnNewDocument", source=STRETCH_ANIMATIONS)
    no_card_covers_a_label(tab)
