// The draft's machine, and the report on it.
import test_tabs { open_tab, wait }
import ./helpers/drafts { copy_of_song_1, drafted_drum }
import ./helpers/player { Ear, click_all, marks }
import ./speaker { Speaker }

with test_tabs, Speaker = Ear {}

test "a pinning keeps the title that it began with, though another tab replaces the draft" {
  set_time_limit(120s)
  (first, second) = (copy_of_song_1(), open_tab("/#2"))
  first.click("Pin the drum")
  click_all(second, ["Workshop", "Start from Three Blind Mice"])
  wait(1s)
  expect marks(first, "h2") == "Hot Cross Buns"
}

test "the machine is folded away until it's asked for, and begins as 12 bare notches" {
  tab = open_tab("/")
  tab.click("Workshop")
  expect not tab.is_visible("Add a notch")
  tab.click("Make the machine by hand")
  expect tab.is_visible("Add a notch") and drafted_drum(tab) == "............"
}
