import test_tabs { css, open_tab, wait }
import ./playing { clip_first_shirt, flip, flip_to_the_end, hold }

type FakeSpeaker {}

FakeSpeaker is Speaker {
  fn start(self, _tone: Tone, _delay: F64) {}
}

with test_tabs

// The pitch at which each tone so far has started.
fn pitches() -> List<F64> { Speaker.start.calls.map(call => call.args.tone.from) }

test "with the sound on, a hop starts a tone, and so do a clamp and each star"
    with Speaker = FakeSpeaker {} {
  tab = open_tab("/")
  tab.click("Start")
  hold(tab, "space", 50ms)
  expect pitches() == [240.0]
  wait(1s)
  expect pitches() == [240.0, 1100.0]
  flip_to_the_end(tab)
  expect pitches()[pitches().size - 3..] == [523.0, 659.0, 784.0]
}

test "a shirt that comes down by itself makes the sound of a fall, and no other"
    with Speaker = FakeSpeaker {} {
  tab = open_tab("/")
  tab.click("Start")
  clip_first_shirt(tab)
  wait(1.9s)
  heard = pitches().size
  wait(2s)
  expect pitches()[heard..] == [620.0]
}

test "muted, a whole crossing starts no tone, for a hop, a clamp or the stars"
    with Speaker = FakeSpeaker {} {
  tab = open_tab("/")
  tab.click("Mute")
  if each(false, true) { tab.reload() }
  tab.click("Start")
  flip_to_the_end(tab)
  wait(3s)
  expect tab.count(css(".goals .earned")) == 3 and pitches().is_empty()
}

test "M silences a race at once, and a second M brings the sound back"
    with Speaker = FakeSpeaker {} {
  tab = open_tab("/")
  tab.click("Start")
  hold(tab, "space", 50ms)
  tab.press("m")
  wait(1s)
  tab.press("m")
  hold(tab, "space", 50ms)
  expect pitches() == [240.0, 240.0]
}

test "muting is remembered, and M undoes it" {
  tab = open_tab("/")
  tab.click("Mute")
  tab.reload()
  expect tab.attribute("Mute", "aria-pressed") == "true"
  tab.press("m")
  expect tab.attribute("Mute", "aria-pressed") == "false"
}

// This one has the browser's own speaker.
test "a flip and a knock play out with the sound on" {
  set_time_limit(120s)
  tab = open_tab("/")
  tab.click("Start")
  flip(tab, 300ms, 400ms)
  wait(1s)
  expect tab.count(css(".loose")) == 1
}
