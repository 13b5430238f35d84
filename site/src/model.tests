// A plain model of the page, written from README.md's rules. It works on letters, and shares no
// code with the page. A sound is a bell's letter, or a dot for the click of a notch.

pub data Model {
  tune: Text,
  drum: Text,

  // The sounds that each strike makes.
  strikes: List<Text> = [],

  // What has yet to sound: first all that the strikes owe, and then the tune if it was asked for.
  owed: Text = "",
  performance: Text = "",
  best: Int? = none,
}

fn notes_in(sounds: Str) -> Text { sounds.replace(".", "") }

fn notches_in(sounds: Str) -> Size { sounds.bytes.count(sound => sound == '.') }

pub fn Model.notes(self) -> Text { notes_in(@strikes.join("")) }

pub fn Model.is_solved(self) -> Bool { @notes() == @tune }

pub fn Model.is_locked(self) -> Bool { @is_solved() or not @tune.starts_with(@notes()) }

fn Model.sounded(self) -> Text {
  sounds = @strikes.join("")
  sounds[..sounds.size - @owed.size]
}

pub fn Model.notes_sounded(self) -> Size { notes_in(@sounded()).size }

pub fn Model.drum_from_reader(self) -> Text {
  position = notches_in(@sounded()) % @drum.size
  @drum[position..] + @drum[..position]
}

pub fn Model.strike(edit self, letter: Str, turn: Size) {
  if @is_locked() { return }

  var sounds: Text = letter
  passed = notches_in(@strikes.join(""))
  for notch in passed..passed + turn {
    position = notch % @drum.size
    sounds += "." + notes_in(@drum[position..position + 1])
  }

  @strikes.push(sounds)
  @owed += sounds
  @performance = if @is_solved() { @tune } else { "" }
  if @is_solved() { @best = min(@strikes.size, @best else @strikes.size) }
}

pub fn Model.undo(edit self) {
  undone = @strikes.pop() else ""
  @owed.truncate(max(0, @owed.size - undone.size))
  @performance = ""
}

pub fn Model.start_over(edit self) { self = Model { tune: @tune, drum: @drum, best: @best } }

pub fn Model.due(self) -> Text { @owed + @performance }

pub fn Model.cross_off(edit self, count: Size) {
  from_strikes = min(count, @owed.size)
  @owed = @owed[from_strikes..]
  @performance = @performance[count - from_strikes..]
}
