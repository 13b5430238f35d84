import test_tabs { becomes_true, css, open_tab, wait }
import ./helpers/player { Ear, click_all, heard, marks, strike }

with test_tabs, Speaker = Ear {}

test "strikes that come faster than the drum turns still sound each pin once, in order" {
  tab = open_tab("/")
  strike(tab, "E3 E3 D1 C2")
  wait(10s)
  expect heard() == "EDCEDCD"
  expect Speaker.click.calls.size == 9
}

test "a strike that comes early hurries the drum, and doesn't wait its turn" {
  tab = open_tab("/")
  strike(tab, "E3 E3 D1")
  wait(250ms)
  expect heard() == "EDCED"
}

test "winding back is silent, and a pin that never passed never sounds" {
  tab = open_tab("/")
  strike(tab, "E8")
  wait(300ms)
  tab.click(each("Undo", "Start over"))
  wait(10s)
  expect heard() == "ED"
}

test "a lever that's taken back at once is still heard, after the pins before it and with none after" {
  tab = open_tab("/")
  strike(tab, "E8 E3")
  match each(["Undo", "Start over", "#2"]) {
    "#2" => tab.visit("/#2")
    label => tab.click(label)
  }

  wait(250ms)
  expect heard() == "EDCE"
  wait(10s)
  expect heard() == "EDCE" and Speaker.click.calls.size == 8
}

test "Listen waits for a quick run, even after Start over" {
  tab = open_tab("/")
  strike(tab, "E8 E3")
  click_all(tab, ["Start over", "Listen"])
  wait(700ms)
  expect heard() == "EDCE"
  wait(10s)
  expect heard() == "EDCE" + "EDCEDC"
}

test "a muted page plays in silence, even after a reload" {
  tab = open_tab("/")
  tab.click("Mute")
  tab.reload()
  strike(tab, "E3")
  wait(10s)
  expect heard() == "" and Speaker.click.calls.is_empty()
  expect marks(tab, ".rung .bead") == "E D C"
  tab.click("Mute")
  strike(tab, "E3")
  expect heard() == "E"
}

test "the bells that swing are the ones that have sounded" {
  tab = open_tab("/")
  expect tab.count(css(".bell")) == 3 and tab.count(css(".swinging")) == 0
  strike(tab, "E8")
  wait(300ms)
  expect marks(tab, ".swinging text") == "D E"
  tab.click("Workshop")
  expect tab.count(css("dialog .bell")) == 11 and tab.count(css("dialog .swinging")) == 0
}

test "Listen plays the tune in its rhythm, and strikes nothing" {
  tab = open_tab("/")
  tab.click("Listen")
  wait(1700ms)
  expect heard() == "EDC" and marks(tab, ".tune [aria-current] .bead") == "C"
  wait(100ms)
  expect heard() == "EDCE"
  wait(10s)
  expect heard() == "EDCEDC" and tab.is_visible("Listen")
  expect tab.is_disabled("Undo")
}

test "Stop or a strike cuts the listening short" {
  tab = open_tab("/")
  tab.click("Listen")
  wait(500ms)
  tab.click("Stop")
  wait(10s)
  expect heard() == "ED"
  tab.click("Listen")
  strike(tab, "E3")
  wait(10s)
  expect heard() == "ED" + "E" + "EDC"
}

test "Listen waits for the drum to stop" {
  tab = open_tab("/")
  strike(tab, "E8")
  tab.click("Listen")
  wait(10s)
  expect heard() == "EDC" + "EDCEDC"
}

test "a Listen that has waited doesn't begin on top of the drum's last pin" {
  tab = open_tab("/")
  strike(tab, "E3")
  tab.click("Listen")

  // The last pin is due after four half beats of 130ms.
  wait(600ms)
  expect heard() == "EDC"
  wait(10s)
  expect heard() == "EDC" + "EDCEDC"
}

type Request = first_playing | after_stop | in_workshop

test "however a tune is asked for, and however the drum ends, its bells come one at a time" {
  tab = open_tab("/")

  // These end on a pin or a bare notch, with the tune unfinished, spoiled or solved.
  strike(tab, each("E3", "E8", "E3 E3 D1 C2", "E3 C1", "E8 E3", "E8 E8"))
  match each(Request.all) {
    :first_playing => if tab.is_visible("Listen") { tab.click("Listen") }
    :after_stop => {
      if tab.is_visible("Listen") { tab.click("Listen") }
      tab.click("Stop")
      tab.click(css(".listen"))
    }
    :in_workshop => {
      click_all(tab, ["Workshop", "Start from Hot Cross Buns", "Play it"])
    }
  }

  // Only the quick run up to the last lever's bell is closer than this.
  wait(110ms)
  for _ in 0..120 {
    earlier = heard().size
    wait(60ms)
    expect heard().size <= earlier + 1
  }

  expect heard().size > 6 and heard().ends_with("EDCEDC")
}

test "Stop calls off the listening, and leaves a strike's pins to play" {
  tab = open_tab("/")
  strike(tab, "E8")
  tab.click("Listen")
  tab.click("Stop")
  wait(10s)
  expect heard() == "EDC"
}

test "the finished tune rings out once by itself, with its levers moving, and again when asked" {
  tab = open_tab("/")
  strike(tab, "E8 E3")
  expect becomes_true(10s, () => heard() == "EDCEDC" + "E")
  expect marks(tab, ".down .turn") == "+8" and marks(tab, ".rung .bead") == "E"
  expect tab.name_of(css(".wheel")).ends_with(": D, bare, C, bare, bare, bare, bare, bare")
  wait(30s)
  expect heard() == "EDCEDC".repeat(2) and marks(tab, ".down .turn") == ""
  tab.click("Ring again")

  // The last note comes after a pause of 400ms, and twelve half beats of 220ms.
  wait(3000ms)
  expect heard() == "EDCEDC".repeat(2) + "EDCED"
  wait(100ms)
  expect heard() == "EDCEDC".repeat(3)
  wait(30s)
  expect heard() == "EDCEDC".repeat(3)
}

test "undoing in the middle of the peal stops it, and goes back to the game" {
  tab = open_tab("/")
  strike(tab, "E8 E3")
  expect becomes_true(10s, () => heard() == "EDCEDC" + "E")
  tab.click("Undo")
  wait(30s)
  expect heard() == "EDCEDC" + "E"
  expect marks(tab, ".rung .bead") == "E D C" and tab.is_visible("Listen")
}
