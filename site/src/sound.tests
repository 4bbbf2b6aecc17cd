import test_tabs { css, open_tab, wait }

type QuietSpeaker {}

QuietSpeaker is Speaker {
  fn wake(self) {}
  fn play(self, _from: F64, _to: F64, _volume: F64, _seconds: F64) {}
}

with test_tabs, Speaker = QuietSpeaker {}

// Counts the rings and the plops so far, by the notes that they start on.
fn heard() -> (Int, Int) {
  notes = Speaker.play.calls.map(call => call.args.from)
  (notes.count(it => it == 1320.0), notes.count(it => it == 260.0))
}

test "each ring and each treat is heard once, as it appears, and nothing else is" {
  tab = open_tab("/")
  tab.click("Watch Pip")
  var rings = 0, treats = 0, before = List<Text>()
  for _ in 0..260 {
    wait(150ms)
    captions = tab.texts(css(".caption"))
    if captions.has("Bell") and not before.has("Bell") { rings += 1 }
    if captions.has("Treat") and not before.has("Treat") { treats += 1 }
    expect heard() == (rings, treats)
    before = captions
  }

  expect heard() == (30, 28)
}

test "nothing is heard once the sound is turned off" {
  tab = open_tab("/")
  tab.click("Watch Pip")
  wait(5s)
  tab.click("Sound")
  so_far = heard()
  wait(10s)
  expect so_far != (0, 0) and heard() == so_far
}
