// The sentences that tell the player how things stand.
import ./drum { Lever, bells_of }
import ./game { Game }
import ./hints { Hint }
import ./report { Report, many_ways }

pub fn lever_name(lever: Lever) -> Text {
  "Strike {lever.bell.spoken}, {lever.turn.with_noun("notch", "notches")}"
}

pub fn length_name(length: Int) -> Text { length.with_noun("half beat", "half beats") }

fn strike_count(count: Int) -> Text { count.with_noun("strike", "strikes") }

pub fn standing(game: Game, par: Int) -> Text {
  tune = game.puzzle.tune
  match game.verdict() {
    :unfinished(0) => "The tune begins on {tune[0].bell.spoken}. Strike one of its levers."
    :unfinished(_) if game.is_stuck() =>
      "A dead end: every lever would ring a wrong note. Undo a strike."
    :unfinished(rung) => "{rung} of {tune.size} notes. The next is {tune[rung].bell.spoken}."
    :astray(place) => "{mistake(game, place)} Undo that strike."
    :solved if game.strikes.size == par =>
      "Par! Nobody can ring it in fewer than {strike_count(par)}."
    :solved => "Rung in {strike_count(game.strikes.size)}. It can be done in {par}."
  }
}

pub fn advice(hint: Hint) -> Text {
  match hint {
    :strike(lever) => "Hint: strike {lever.bell.spoken} +{lever.turn}."
    :take_back(count) => "Hint: par is out of reach from here. Undo {strike_count(count)}."
  }
}

pub fn finding(found: Report, notes: Size) -> Text {
  match found {
    :solvable(par, ways) if ways == many_ways => "Par {par}, in over {many_ways - 1} ways."
    :solvable(par, ways) => "Par {par}, in {ways.with_noun("way", "ways")}."
    :unsolvable(rung) => "No solution: {rung} of {notes} notes can be rung."
  }
}

fn mistake(game: Game, place: Size) -> Text {
  rung = bells_of(game.steps)[place].spoken
  note =
    game.puzzle.tune.get(place) else return "The tune was over, but the drum rang on with {rung}."
  "Note {place + 1} should be {note.bell.spoken}, but {rung} rang."
}
