"""Opens the screens that the scripts look at."""
import json

CODES = ["0e784e34.4812_80_50_50_90_40_10", "dee5df3a.206_50_10_15_0_20_20",
         "d7a6ec18.31_40_0_10_-10_-50_-20", "9d285ced.719600_10_25_-20_15_-30_5",
         "29e8d309.58_-30_70_90_-85_100_-100", "83666dc3.77_45_25_-10_20_-65_-20"]


def open_report(tab, height=1400):
    tab.resize(1280, height)
    tab.visit(f"/?report={CODES[0]}", ".episode")


def open_pip(tab, episodes_seen):
    """Opens the first rat part of the way through. `episodes_seen` is given its episodes."""
    tab.resize(1280, 800)
    tab.visit("/", ".bench")
    tab.run("sessionStorage.clear()")
    tab.visit("/", ".bench")
    tab.click("button.primary")
    tab.wait_for(".dealt")
    tab.click("button.toggle")
    session = json.loads(tab.run("sessionStorage.session"))
    watching = session["stage"]["watching"]
    watching[1] = episodes_seen(watching[0]["episodes"])
    tab.run(f"sessionStorage.session = {json.dumps(json.dumps(session))}")
    tab.visit("/", ".bench")


def open_own_class(tab):
    tab.resize(1280, 2400)
    tab.visit("/?class", "textarea")
    tab.run(f"""document.querySelector('textarea').select()
        document.execCommand('insertText', false, {json.dumps(CODES)}
            .map(code => '/?report=' + code).join('\\n'))""")
    tab.wait_for(".dot")


def open_shared_class(tab):
    open_own_class(tab)
    link = tab.run("document.querySelector('.class-link input').value")
    tab.visit(link.removeprefix(tab.origin), ".dot")
