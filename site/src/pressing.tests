// Each press on a lever or a workshop bell counts once.
import random
import test_tabs { BrowserTab, css, open_tab, wait }
import ./helpers/drafts { choose_note, drafted_tune }
import ./helpers/player { Ear, click_all, heard, marks, sounds, status, tally }
import ./helpers/samples { slow_bells }
import ./helpers/screens { open_phone }
import ./speaker { Speaker }

with test_tabs, Speaker = Ear {}

fn land(tab: BrowserTab, target: Str, finger: Int = 1) {
  tab.finger_down(target, 20.0, 16.0, finger: finger)
}

fn page_of(tab: BrowserTab) -> Text {
  css(if tab.count(css("dialog")) == 0 { "body" } else { "dialog" })
}

fn rest_thumb(tab: BrowserTab, finger: Int) {
  tab.finger_down(page_of(tab), 2.0, 300.0, finger: finger)
}

fn tap_overlapping(tab: BrowserTab, first: Str, second: Str) {
  land(tab, first, finger: 1)
  wait(60ms)
  land(tab, second, finger: 2)
  wait(20ms)
  tab.finger_up(finger: 1)
  tab.finger_up(finger: 2)
}

test "two taps that overlap strike both levers" {
  tab = open_phone("/#1")
  tap_overlapping(tab, "Strike E, 8 notches", "Strike E, 3 notches")
  wait(1s)
  expect heard() == "EDCEDC" and tally(tab)[0] == "2"
  expect status(tab) == "Par! Nobody can ring it in fewer than 2 strikes."
}

test "two taps that overlap add both notes" {
  tab = open_phone("/#1")
  tab.tap("Workshop")
  tap_overlapping(tab, "Add C", "Add E")
  expect drafted_tune(tab) == "C2 E2"
}

test "fingers count in the order in which they lift, and a resting thumb swallows none" {
  tab = open_phone(slow_bells)
  land(tab, "Strike D, 9 notches", finger: 1)
  land(tab, "Strike C, 9 notches", finger: 2)
  tab.finger_up(finger: 2)
  tab.finger_up(finger: 1)
  expect status(tab) == "2 of 6 notes. The next is E."
  rest_thumb(tab, 1)
  land(tab, "Strike E, 9 notches", finger: 2)
  tab.finger_up(finger: 2)
  expect tally(tab)[0] == "3" and status(tab) == "3 of 6 notes. The next is C."
  tab.finger_up(finger: 1)
  expect tally(tab)[0] == "3" and status(tab) == "3 of 6 notes. The next is C."
}

test "a held lever is previewed, a finger that slides off strikes nothing, and a tap strikes once" {
  tab = open_phone("/#1")
  land(tab, "Strike D, 4 notches")
  wait(1s)
  expect marks(tab, ".foreseen") == "D D C"
  tab.finger_move("Strike D, 4 notches", 20.0, -150.0)
  tab.finger_up()
  wait(2s)
  expect heard() == "" and tally(tab)[0] == "0" and marks(tab, ".foreseen") == ""
  tab.tap("Strike E, 8 notches")
  wait(3s)
  expect heard() == "EDC" and tally(tab)[0] == "1" and marks(tab, ".foreseen") == ""
}

type Board = levers | bells

// The levers all ring C, and are told apart by their clicks.
table button_on(board: Board, index: Int) -> Str {
  :levers | 0 => "Strike C, 1 notch"
  :levers | 1 => "Strike C, 2 notches"
  :levers | _ => "Strike C, 3 notches"
  :bells  | 0 => "Add C"
  :bells  | 1 => "Add D"
  :bells  | _ => "Add E"
}

fn open_board(board: Board) -> BrowserTab {
  tab = open_phone("/#{"C1".repeat(48)}/./C1C2C3/")
  if board == :bells { tab.tap("Workshop") }
  tab
}

// The index of each button that has counted, in order.
fn counted(tab: BrowserTab, board: Board) -> List<Int> {
  wait(2s)
  match board {
    :levers => sounds().split('C').list()[1..].map(clicks => clicks.size - 1)
    :bells => drafted_tune(tab).words().list().map(note => Int(note[0] - 'C'))
  }
}

type Gesture = land | rest | lift | roll | slide_off | slide_off_and_back | interrupt

// `on` is the button that the finger landed on, until it slides off.
data Held { finger: Int, on: Int? }

test "whatever the other fingers do, each that lands and lifts on a button counts as it lifts" {
  set_time_limit(120s)
  board = each(Board.all)
  tab = open_board(board)
  var rng = random.new(each(0..3)), held = List<Held>(), presses = List<Int>()
  var gestures = Gesture.all.flat_map(gesture => [:land, :lift, gesture, gesture, :lift])
  rng.shuffle(edit gestures)
  for gesture in gestures + [Gesture.lift; 3] {
    free = [1, 2, 3].first_where(finger => held.all(other => other.finger != finger))
    index = rng.below(3)
    button = button_on(board, index)
    match gesture {
      :lift => {
        if held.is_empty() { continue }
        lifted = held.remove(rng.below(held.size))
        tab.finger_up(finger: lifted.finger)
        if lifted.on is some(pressed) { presses.push(pressed) }
      }
      :land | :rest => {
        finger = free else continue
        if gesture == :land { land(tab, button, finger: finger) } else { rest_thumb(tab, finger) }
        held.push(Held { finger, on: if gesture == :land { some(index) } else { none } })
      }
      :interrupt => {
        if not held.is_empty() { tab.cancel_touch() }
        held.clear()
      }

      // The others lift first, since a finger that moves beside another pinches the page.
      :roll | :slide_off | :slide_off_and_back => {
        for lifted in held {
          tab.finger_up(finger: lifted.finger)
          if lifted.on is some(pressed) { presses.push(pressed) }
        }

        land(tab, button)
        tab.finger_move(button, if gesture == :roll { 45.0 } else { -40.0 }, 16.0)
        if gesture == :slide_off_and_back { tab.finger_move(button, 20.0, 16.0) }
        held = [Held { finger: 1, on: if gesture == :roll { some(index) } else { none } }]
      }
    }

    expect counted(tab, board) == presses
  }
}

test "a finger that scrolls counts for nothing, though the button goes with it, and another counts" {
  board = each(Board.all)
  tab = open_board(board)
  tab.resize(360, if board == :levers { 540 } else { 400 })
  button = button_on(board, 0)
  before = tab.bounding_box(button)
  land(tab, button)
  tab.finger_move(button, 20.0, -10.0)
  expect tab.bounding_box(button).y < before.y - 5.0
  land(tab, button_on(board, 1), finger: 2)
  tab.finger_up(finger: 2)
  tab.finger_up()
  expect counted(tab, board) == [1]
}

test "neither finger of a pinch counts, even one that stays still, or if the pinch is taken back" {
  board = each(Board.all)
  tab = open_board(board)
  land(tab, button_on(board, 0))
  rest_thumb(tab, 2)
  tab.finger_move(page_of(tab), 2.0, if board == :levers { 150.0 } else { 450.0 }, finger: 2)
  if each(false, true) { tab.finger_move(page_of(tab), 2.0, 300.0, finger: 2) }
  tab.finger_up()
  tab.finger_up(finger: 2)
  expect counted(tab, board) == []
}

test "a lever is previewed just while it's held, even beside a thumb that has slid" {
  tab = open_phone("/#1")
  rest_thumb(tab, 2)
  tab.finger_move(page_of(tab), 2.0, 260.0, finger: 2)
  land(tab, "Strike E, 8 notches")
  expect marks(tab, ".foreseen") == "E D C"
  if each(false, true) { tab.finger_up() } else { tab.cancel_touch() }
  wait(3s)
  expect marks(tab, ".foreseen") == ""
}

test "a finger does nothing on a locked lever, or on a bell while the drum is being pinned" {
  set_time_limit(120s)
  tab = open_phone("/#1")
  tap_overlapping(tab, "Strike D, 4 notches", "Strike E, 3 notches")
  expect tally(tab)[0] == "1"
  for label in ["Workshop", "Start from Hot Cross Buns", "Pin the drum"] { tab.tap(label) }

  expect tab.is_disabled("Add low G")
  land(tab, css(".bells"))
  tab.finger_up()
  expect drafted_tune(tab) == "E2 D2 C4 E2 D2 C4"
}

test "a finger that's held while the song changes strikes nothing in the next" {
  tab = open_phone("/#2")
  tab.tap("Songbook")
  tab.tap(css(".contents li:nth-child(1) a"))
  land(tab, "Strike E, 3 notches")
  tab.back()
  tab.finger_up()
  expect marks(tab, "h2") == "2. Three Blind Mice" and tally(tab)[0] == "0"
}

test "a tap on a bell takes the focus from the title, and Enter then presses it once more" {
  tab = open_board(:bells)
  tab.type("Title", "Mine")
  tab.tap("Add D")
  tab.press("enter")
  expect tab.is_focused("Add D") and counted(tab, :bells) == [1, 1]
}

test "a click on a bell that rings during it adds a note, or changes the chosen one" {
  tab = open_tab("/#9")
  click_all(tab, ["Workshop", "Start from Jingle Bells"])
  var notes = drafted_tune(tab).words().list().map(note => Text(note))
  expect notes.size == 25 and notes[7] == "G2"
  is_changing = each(false, true)
  if is_changing { choose_note(tab, 8) }
  bell = if is_changing { "Change the note to E" } else { "Add E" }

  // Measuring moves this to Chromium. The simulated browser never drops a click.
  box = tab.bounding_box(bell)
  tab.click("Play it")
  tab.point_at(bell, box.width / 2.0, box.height / 2.0)

  // The fifth note comes after ten half beats of 220ms.
  wait(2150ms)
  tab.pointer_down()
  expect heard() == "EEEE"
  wait(100ms)
  expect heard() == "EEEEE"
  tab.pointer_up()
  if is_changing { notes[7] = "E2" } else { notes.push("E2") }
  expect drafted_tune(tab) == notes.join(" ") and tab.is_visible("Play it")
  wait(5s)
  expect heard() == "EEEEE" + "E"
}

type Hand = mouse | finger

// Holds the point that's `x` and `y` pixels into the button, for half a second.
fn hold(tab: BrowserTab, hand: Hand, button: Str, x: F64, y: F64) {
  match hand {
    :mouse => {
      tab.point_at(button, x, y)
      tab.pointer_down()
      wait(500ms)
      tab.pointer_up()
    }
    :finger => {
      tab.finger_down(button, x, y)
      wait(500ms)
      tab.finger_up()
    }
  }
}

test "a press on any part of a button counts once, however it moves or is redrawn meanwhile" {
  set_time_limit(120s)
  (board, hand) = (each(Board.all), each(Hand.all))
  tab = open_board(board)
  tab.set_reduced_motion(true)
  button = button_on(board, 0)
  box = tab.bounding_box(button)
  tab.click(button)
  var presses: List<Int> = [0]
  for y in [1.0, box.height / 4.0, box.height / 2.0, box.height - 2.0] {
    for x in [box.width * 0.35, box.width / 2.0] {
      wait(1s)
      if board == :bells { tab.click("Play it") }
      hold(tab, hand, button, x, y)
      presses.push(0)
      expect counted(tab, board) == presses
    }
  }
}

test "so does a press on an icon that changes meanwhile" {
  tab = open_tab("/#C1/./C1/")
  tab.click("Listen")
  (button, icon) = (tab.bounding_box("Stop"), tab.bounding_box(css(".listen svg")))
  hold(tab, each(Hand.all), "Stop", icon.x + icon.width / 2.0 - button.x, button.height / 2.0)
  expect heard() == "CC"
}
