// Makes the same moves on the page and on a model, in any order, and compares what's heard and
// shown.
import random
import test_tabs { BrowserTab, css, open_tab, wait }
import ./helpers/player { Ear, press_all, sounds, tally }
import ./helpers/samples { even_tune, strikes_of }
import ./model { Model }
import ./speaker { Speaker }
import ./wording

with test_tabs, Speaker = Ear {}

// These are short, so that random play often solves them. The second's drum can go round in a
// strike.
table Sample | tune: Str | drum: Str  | levers: Str    | par: Int {
  buns       | "EDCEDC"  | "D.C....." | "C1C2D1D4E3E8" | 2
  small_drum | "CDDCDE"  | "D."       | "C1C4D1D2E1E2" | 3
}

type Dialog = songbook | workshop | help

table opener(dialog: Dialog) -> Str {
  :songbook => "Songbook"
  :workshop => "Workshop"
  :help     => "How to play"
}

type Move =
  | strike_next_bell(Size)
  | strike_any(Size)
  | undo
  | start_over
  | listen_or_stop
  | hint
  | look_at(Dialog)
  | pause(Duration)
  | let_it_finish
  | finish_muted
  | finish_hidden
  | reload

data Trial { tab: BrowserTab, sample: Sample, model: Model, sounds_checked: Size = 0 }

fn Trial.new(sample: Sample) -> Trial {
  tab = open_tab("/#{even_tune(sample.tune)}/{sample.drum}/{sample.levers}/")
  Trial { tab, sample, model: Model { tune: sample.tune, drum: sample.drum } }
}

fn Trial.play(edit self, moves: [Move]) {
  for move in moves + [Move.let_it_finish] {
    @make(move)
    @check_sounds()
    if move is :let_it_finish | :finish_hidden { expect @model.due() == "" }
    if move is :pause(time) and time >= 250ms { expect @model.hurried == "" }
    @check_screen()
  }
}

fn Trial.make(edit self, move: Move) {
  levers = strikes_of(@sample.levers)
  match move {
    :strike_next_bell(pick) => {
      rest = @model.tune[@model.notes().size % @model.tune.size..]
      fitting = levers.filter(lever => rest.starts_with(lever.bell.letter))
      @strike(fitting[pick % fitting.size])
    }
    :strike_any(pick) => @strike(levers[pick % levers.size])
    :undo => {
      @tab.press("backspace")
      @model.undo()
    }
    :start_over => {
      @tab.press("shift+backspace")
      @model.start_over()
    }
    :listen_or_stop => {
      // The button still says Stop while the last note dies away, and the model keeps no time.
      is_stop = @tab.texts(css(".listen")) == ["Stop"]
      @tab.click(css(".listen"))
      @model.performance = if is_stop { "" } else { @model.tune }
    }
    :hint => @tab.press("2")
    :look_at(dialog) => {
      @tab.click(opener(dialog))
      press_all(@tab, ["e", "q", "backspace", "1"])
      @tab.click("Close")
      if dialog == :workshop { @model.performance = "" }
    }
    :pause(time) => wait(time)
    :let_it_finish => wait(20s)
    :finish_muted => {
      @tab.click("Mute")
      wait(20s)
      @tab.click("Mute")
      @model.cross_off(@model.due().size)
    }
    :finish_hidden => {
      @tab.hide()
      wait(20s)
      @tab.show()
    }
    :reload => {
      @tab.reload()
      @model.reload()
    }
  }
}

fn Trial.strike(edit self, lever: Lever) {
  @tab.click(wording.lever_name(lever))
  @model.strike(lever.bell.letter, lever.turn)
}

fn Trial.check_sounds(edit self) {
  fresh: Text = sounds()[@sounds_checked..]
  expect fresh == @model.due().first_bytes(fresh.size)
  @model.cross_off(fresh.size)
  @sounds_checked += fresh.size
}

fn Trial.check_screen(self) {
  strikes = @model.strikes.size
  expect tally(@tab) == ["{strikes}", "{@sample.par}", @model.best.map(best => "{best}") else "–"]
  expect @tab.is_visible(css(".medal")) == @model.is_solved()
  expect @tab.is_visible(css(".medal.gold")) == (@model.is_solved() and strikes == @sample.par)
  expect @tab.is_visible(css(".baton[aria-disabled=true]")) == @model.is_locked()

  is_playing_tune = @tab.texts(css(".listen")) == ["Stop"]
  expect is_playing_tune or @model.performance == ""

  // While a solved tune rings out, the page draws that and not the game.
  if is_playing_tune and @model.is_solved() { return }
  expect @tab.count(css(".rung .bead")) == min(@model.notes_drawn(), @model.tune.size)
  drum = @tab.name_of(css(".wheel")).replace("bare", ".").replace(", ", "")
  expect drum.cut_last(' ').1 == @model.drum_from_reader()
}

const interruptions: List<Move> = [
  :strike_next_bell(0),
  :undo,
  :start_over,
  :listen_or_stop,
  :look_at(:workshop),
  :pause(300ms),
]

fn interrupt_twice(opening: [Move], first: Move) {
  var trial = Trial(:buns)
  for second in interruptions { trial.play([Move.start_over] + opening + [first, second]) }
}

test "any two moves may come while the drum is turning" {
  interrupt_twice([:strike_next_bell(1)], each(interruptions))
}

test "any two moves may come while the player is listening" {
  interrupt_twice([:listen_or_stop], each(interruptions))
}

test "any two moves may come while a solved tune rings out" {
  interrupt_twice([:strike_next_bell(1), :strike_next_bell(0), :pause(4s)], each(interruptions))
}

fn random_move(edit rng: random.Rng) -> Move {
  match rng.below(24) {
    0 => :strike_any(rng.below(6))
    1 | 2 | 3 => :undo
    4 => :start_over
    5 | 6 | 7 => :listen_or_stop
    8 => :hint
    9 | 10 => :look_at(Dialog.all[rng.below(3)])
    11 | 12 | 13 => :pause(100ms * rng.below(20))
    14 => :let_it_finish
    15 => [Move.finish_muted, :finish_hidden, :reload][rng.below(3)]
    else => :strike_next_bell(rng.below(2))
  }
}

// The seeds are fixed, since the 200 runs of a generated test would take minutes.
test "a long run of random moves sounds and looks as the model says" {
  set_time_limit(120s)
  seed = each(0..6)
  var rng = random.new(seed), trial = Trial(Sample.all[seed % 2])
  trial.play(List.filled_by(80, _ => random_move(edit rng)))
}
