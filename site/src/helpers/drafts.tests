// What the workshop's tests share: opening a draft, reading it, and saving one from outside.
import test_tabs { BrowserTab, css, open_tab }
import ../bell { Bell }
import ./player { click_all, marks }

// Opens the workshop, and taps out a tune.
pub fn compose(bells: [Str]) -> BrowserTab {
  tab = open_tab("/")
  tab.click("Workshop")
  for bell in bells { tab.click("Add {bell}") }

  tab
}

// Opens the workshop on a tune that's written as in "C2D2".
pub fn open_with(tune: Str) -> BrowserTab {
  tab = open_tab("/")
  save_elsewhere(tab, :tune, tune)
  tab.click("Workshop")
  tab
}

pub fn open_bench(address: Str) -> BrowserTab {
  tab = open_tab(address)
  click_all(tab, ["Workshop", "Make the machine by hand"])
  tab
}

pub fn copy_of_song_1() -> BrowserTab {
  tab = open_bench("/#1")
  tab.click("Start from Hot Cross Buns")
  tab
}

// The workshop's tune, written as in "E2 D2 C4".
pub fn drafted_tune(tab: BrowserTab) -> Text {
  tab.texts(css(".note")).map(note => note.words().list().join("")).join(" ")
}

// The workshop's drum, written as in "D.C.....".
pub fn drafted_drum(tab: BrowserTab) -> Text {
  tab.texts(css(".notch .pin")).map(mark => if mark.is_empty() { "." } else { mark }).join("")
}

// The workshop's levers, written as in "C1 E3".
pub fn drafted_levers(tab: BrowserTab) -> Text {
  var levers = List<Text>()
  for index, bell in Bell.all {
    for turn in tab.texts(css("#levers .column:nth-child({index + 1}) .lever")) {
      levers.push("{bell.letter}{turn[1..]}")
    }
  }

  levers.join(" ")
}

pub fn report(tab: BrowserTab) -> Text { marks(tab, ".report [role=status]") }

// The number of the note that the report marks.
pub fn marked(tab: BrowserTab) -> Int? {
  if tab.count(css(".marked")) == 0 { return none }
  tab.name_of(css(".marked")).cut(':').0.strip_prefix("Note ")?.to_int()
}

// Notes are counted from 1, as the page counts them.
pub fn choose_note(tab: BrowserTab, number: Int) { tab.click(css(".note:nth-child({number})")) }

pub fn choose_notch(tab: BrowserTab, number: Int) { tab.click(css(".notch:nth-child({number})")) }

// The bell of the chosen note.
pub fn chosen_bell(tab: BrowserTab) -> Text { marks(tab, ".note[aria-pressed=true] .bead") }

// Selects whichever note, notch or lever is chosen.
pub fn chosen_part() -> Text { css("[role=toolbar] [aria-pressed=true]") }

// Players' drafts are already saved under these keys.
pub table SavedPart | key: Str {
  tune              | "carillon-draft"
  title             | "carillon-title"
  machine           | "carillon-machine"
}

// Saves a part of the draft as another tab would. A tab that doesn't hear of it goes on showing the
// old one.
pub fn save_elsewhere(tab: BrowserTab, part: SavedPart, text: Str, is_heard: Bool = true) {
  tab.store(:local, part.key, "\"{text}\"", is_heard: is_heard)
}

pub fn saved_part(tab: BrowserTab, part: SavedPart) -> Text? {
  quoted = try tab.stored(:local, part.key)
  Text(try quoted.strip_prefix("\"")?.strip_suffix("\""))
}
