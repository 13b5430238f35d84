// What the page tests share: the things that a player does, and the things that they read.
import test_tabs { BrowserTab, css, open_tab, wait }
import ./samples { strikes_of }
import ./bell { Bell }
import ./speaker { Speaker }
import ./wording

// Strikes levers that are written as in "E3 D1", without waiting for the machine.
pub fn strike(tab: BrowserTab, levers: Str) {
  for lever in strikes_of(levers) { tab.click(wording.lever_name(lever)) }
}

pub fn status(tab: BrowserTab) -> Text { tab.texts(css(".controls [role=status]")).join("") }

pub fn tally(tab: BrowserTab) -> List<Text> { tab.texts(css(".tally dd")) }

pub fn marks(tab: BrowserTab, selector: Str) -> Text { tab.texts(css(selector)).join(" ") }

pub fn click_all(tab: BrowserTab, labels: [Str]) {
  for label in labels { tab.click(label) }
}

pub fn open_bench(address: Str) -> BrowserTab {
  tab = open_tab(address)
  click_all(tab, ["Workshop", "Make the machine by hand"])
  tab
}

pub fn copy_of_song_1() -> BrowserTab {
  tab = open_bench("/#1")
  tab.click("Start from Hot Cross Buns")
  tab
}

// The workshop's tune, written as in "E2 D2 C4".
pub fn drafted_tune(tab: BrowserTab) -> Text {
  tab.texts(css(".note")).map(note => note.words().list().join("")).join(" ")
}

pub fn report(tab: BrowserTab) -> Text { marks(tab, ".report [role=status]") }

// What each offer says, from the newest.
pub fn offers(tab: BrowserTab) -> List<Text> {
  tab.texts(css(".toast")).map(toast => Text(toast.cut_text(" Bring it back").0))
}

// The number of the note that the report marks.
pub fn marked(tab: BrowserTab) -> Int? {
  if tab.count(css(".marked")) == 0 { return none }
  tab.name_of(css(".marked")).cut(':').0.strip_prefix("Note ")?.to_int()
}

// Notes are counted from 1, as the page counts them.
pub fn choose_note(tab: BrowserTab, number: Int) { tab.click(css(".note:nth-child({number})")) }

pub fn choose_notch(tab: BrowserTab, number: Int) { tab.click(css(".notch:nth-child({number})")) }

// The workshop's drum, written as in "D.C.....".
pub fn drafted_drum(tab: BrowserTab) -> Text {
  tab.texts(css(".notch .pin")).map(mark => if mark.is_empty() { "." } else { mark }).join("")
}

// The workshop's levers, written as in "C1 E3".
pub fn drafted_levers(tab: BrowserTab) -> Text {
  var levers = List<Text>()
  for index, bell in Bell.all {
    for turn in tab.texts(css("#levers .column:nth-child({index + 1}) .lever")) {
      levers.push("{bell.letter}{turn[1..]}")
    }
  }

  levers.join(" ")
}

pub data Ear {}

pub Ear is Speaker {
  fn ring(self, _bell: Bell) {}
  fn click(self) {}
  fn silence(self) {}
}

// Every bell that has sounded since the test began.
pub fn heard() -> Text {
  Speaker.ring.calls.map(call => call.args.bell.letter).join("")
}

// The same, with a dot for each click of the drum.
pub fn sounds() -> Text {
  rings = Speaker.ring.calls.map(call => (call.start_index, "{call.args.bell.letter}"))
  clicks = Speaker.click.calls.map(call => (call.start_index, Text(".")))
  (rings + clicks).sorted().map(((_, sound)) => sound).join("")
}
