// What the page tests share: the things that a player does, and the things that they read.
import test_tabs { BrowserTab, css }
import ../bell { Bell }
import ../speaker { Speaker }
import ../wording
import ./samples { strikes_of }

// Strikes levers that are written as in "E3 D1", without waiting for the machine.
pub fn strike(tab: BrowserTab, levers: Str) {
  for lever in strikes_of(levers) { tab.click(wording.lever_name(lever)) }
}

pub fn status(tab: BrowserTab) -> Text { tab.texts(css(".controls [role=status]")).join("") }

pub fn tally(tab: BrowserTab) -> List<Text> { tab.texts(css(".tally dd")) }

pub fn marks(tab: BrowserTab, selector: Str) -> Text { tab.texts(css(selector)).join(" ") }

pub fn click_all(tab: BrowserTab, labels: [Str]) {
  for label in labels { tab.click(label) }
}

pub fn press_all(tab: BrowserTab, keys: [Str]) {
  for key in keys { tab.press(key) }
}

pub fn follow_hints_to_par(tab: BrowserTab) {
  while tab.is_enabled("Hint") { click_all(tab, ["Hint", css(".hinted")]) }
}

pub data Ear {}

pub Ear is Speaker {
  fn ring(self, _bell: Bell) {}
  fn click(self) {}
  fn silence(self) {}
}

// Every bell that has sounded since the test began.
pub fn heard() -> Text {
  Speaker.ring.calls.map(call => call.args.bell.letter).join("")
}

// The same, with a dot for each click of the drum.
pub fn sounds() -> Text {
  rings = Speaker.ring.calls.map(call => (call.start_index, "{call.args.bell.letter}"))
  clicks = Speaker.click.calls.map(call => (call.start_index, Text(".")))
  (rings + clicks).sorted().map(((_, sound)) => sound).join("")
}
