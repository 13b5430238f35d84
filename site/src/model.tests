// A plain model of the page, written from README.md's rules. It works on letters, and shares no
// code with the page. A sound is a bell's letter, or a dot for the click of a notch.

pub data Model {
  tune: Text,
  drum: Text,

  // The sounds that each strike makes.
  strikes: List<Text> = [],

  // What has yet to sound: first what's hurried, up to the latest lever's bell, then what that
  // strike's notches owe, and then the tune if it was asked for.
  hurried: Text = "",
  owed: Text = "",
  performance: Text = "",
  best: Int? = none,
}

fn notes_in(sounds: Str) -> Text { sounds.replace(".", "") }

fn notches_in(sounds: Str) -> Size { sounds.bytes.count(sound => sound == '.') }

pub fn Model.notes(self) -> Text { notes_in(@strikes.join("")) }

pub fn Model.is_solved(self) -> Bool { @notes() == @tune }

pub fn Model.is_locked(self) -> Bool { @is_solved() or not @tune.starts_with(@notes()) }

// What's hurried is drawn without waiting to be heard.
fn Model.drawn(self) -> Text {
  sounds = @strikes.join("")
  sounds[..sounds.size - @owed.size]
}

pub fn Model.notes_drawn(self) -> Size { notes_in(@drawn()).size }

pub fn Model.drum_from_reader(self) -> Text {
  position = notches_in(@drawn()) % @drum.size
  @drum[position..] + @drum[..position]
}

pub fn Model.strike(edit self, letter: Str, turn: Size) {
  if @is_locked() { return }

  var sounds: Text = letter
  passed = notches_in(@strikes.join(""))
  for notch in passed..passed + turn {
    position = notch % @drum.size
    sounds += "." + notes_in(@drum[position..position + 1])
  }

  @strikes.push(sounds)
  @hurried += @owed + letter
  @owed = sounds[1..]
  @performance = if @is_solved() { @tune } else { "" }
  if @is_solved() { @best = min(@strikes.size, @best else @strikes.size) }
}

pub fn Model.undo(edit self) {
  _ = @strikes.pop()
  @owed = ""
  @performance = ""
}

pub fn Model.start_over(edit self) {
  self = Model { tune: @tune, drum: @drum, hurried: @hurried, best: @best }
}

pub fn Model.reload(edit self) { self = Model { tune: @tune, drum: @drum, best: @best } }

pub fn Model.due(self) -> Text { @hurried + @owed + @performance }

pub fn Model.cross_off(edit self, count: Size) {
  from_hurried = min(count, @hurried.size)
  from_owed = min(count - from_hurried, @owed.size)
  @hurried = @hurried[from_hurried..]
  @owed = @owed[from_owed..]
  @performance = @performance[count - from_hurried - from_owed..]
}
