// When each bell rings, for a player who doesn't wait for the drum.
import test_tabs { css, open_tab, wait }
import ./helpers/player { Ear, heard, marks, status, strike, tally }
import ./helpers/samples { slow_bells }
import ./helpers/screens { open_device }
import ./speaker { Speaker }

with test_tabs, Speaker = Ear {}

// Notes when each bell rings, to the next 10ms. Its times are in milliseconds.
data Stopwatch { now: Int = 0, rings: List<Int> = [] }

fn Stopwatch.run(edit self, ms: Int) {
  for _ in 0..ms / 10 {
    @look()
    wait(10ms)
    @now += 10
  }

  @look()
}

fn Stopwatch.look(edit self) { @rings.grow_by(Speaker.ring.calls.size - @rings.size, @now) }

// The times between one bell and the next, from the bell at `first` on.
fn Stopwatch.gaps(self, first: Size) -> List<Int> {
  List.filled_by(@rings.size - first - 1, i => @rings[first + i + 1] - @rings[first + i])
}

test "a second lever rings within a quarter of a second" {
  tab = open_tab(slow_bells)
  strike(tab, "C9")
  wait(100ms)
  strike(tab, "D9")
  wait(250ms)
  expect heard() == "CD"
}

test "so does each of six keys in a row, and the peal keeps its pace" {
  tab = open_tab(slow_bells)
  var watch = Stopwatch {}
  for key in "q w e q w e".words() {
    tab.press(key)
    watch.run(100)
  }

  watch.run(13_000)
  for place in 0..6 { expect 0 <= watch.rings[place] - 100 * place <= 250 }

  expect tally(tab) == ["6", "6", "6"]
  expect heard() == "CDECDE".repeat(2) and watch.gaps(6) == [1760; 5]
}

test "so does a strike just after Undo or Start over" {
  tab = open_tab(slow_bells)
  (way_back, lever, bells, strikes) =
    each(("Undo", "D9", "CDD", "2"), ("Start over", "C9", "CDC", "1"))
  pause = each(333ms, 0s)
  for first in ["C9", "D9"] {
    strike(tab, first)
    wait(pause)
  }

  tab.click(way_back)
  wait(pause)
  strike(tab, lever)
  wait(250ms)
  expect heard() == bells and tally(tab)[0] == strikes
}

test "a muted page is drawn as promptly" {
  tab = open_tab(slow_bells)
  tab.click("Mute")
  strike(tab, "C9")
  wait(100ms)
  strike(tab, "D9")
  wait(250ms)
  expect marks(tab, ".rung .bead") == "C D"
  wait(5s)
  expect heard() == "" and Speaker.click.calls.is_empty()
}

type Hand = mouse | key | finger

test "by mouse, key or touch, the drum and the tune stand as the earlier strike leaves them" {
  set_time_limit(120s)
  hand = each(Hand.all)

  // E lasts so long that its one notch is still to come when this looks.
  tab = open_device("/#C8D8F8E8G8/D.......FG../C9E1/", has_touch: hand == :finger)
  strike(tab, "C9")
  wait(5s)
  at_rest = tab.bounding_boxes(css(".pin"))
  tab.click("Undo")
  wait(1s)
  strike(tab, "C9")
  expect tab.bounding_boxes(css(".pin")) != at_rest
  match hand {
    :mouse => tab.click("Strike E, 1 notch")
    :key => tab.press("e")
    :finger => tab.tap("Strike E, 1 notch")
  }

  wait(250ms)
  expect heard() == "CDF" + "CDFE" and marks(tab, ".rung .bead") == "C D F E"
  expect tab.bounding_boxes(css(".pin")) == at_rest
}

test "the latest strike plays out in the tune's rhythm" {
  tab = open_tab("/#1")
  var watch = Stopwatch {}
  strike(tab, "E8")
  watch.run(530)
  expect heard() == "EDC" and watch.gaps(0) == [260, 260] and marks(tab, ".down .turn") == "+8"
  strike(tab, "E3")
  watch.run(1000)
  expect heard() == "EDCEDC" and watch.rings[3] <= 530 + 250 and watch.gaps(3) == [260, 260]
  expect status(tab).starts_with("Par!")
}

test "a press on a locked lever hurries nothing" {
  tab = open_tab("/#1")
  var watch = Stopwatch {}
  strike(tab, "D4")
  tab.press("e")
  watch.run(2000)
  expect heard() == "DDC" and watch.gaps(0) == [260, 260] and tally(tab)[0] == "1"
  expect status(tab) == "Note 1 should be E, but D rang. Undo that strike."
}

test "at any speed, London Bridge rings each lever promptly and each pin by itself, and is par" {
  set_time_limit(120s)
  tab = open_tab("/#5")
  var watch = Stopwatch {}
  pause = each(0, 30, 100, 330, 1700)
  for lever in "G3 F7 E1 F7 G3 F7 G3 C1".words() {
    strike(tab, lever)
    watch.run(pause)
  }

  watch.run(max(0, 250 - pause))
  expect heard() == "GAGFEFGDEFEFGGAGFEFGDGEC" and tally(tab) == ["8", "8", "8"]
  expect status(tab).starts_with("Par!")

  // These are the places in the tune of the levers' own bells.
  for number, place in [0, 3, 8, 9, 13, 16, 21, 23] {
    expect 0 <= watch.rings[place] - pause * number <= 250
  }

  if pause >= 100 { expect watch.gaps(0).all(gap => gap > 0) }
}
