// What follows the # in a song's address. A song from the songbook goes by its number. Any other is
// written out in full, as its code, a slash and its title, so that a link needs no server.
import ./drum { Lever }
import ./identity { code_of }
import ./notation
import ./par { best_solution, can_finish }
import ./puzzle { Puzzle }
import ./songbook { Song, songs }

pub const longest_title = 40
pub const usual_title = "A Tune of Your Own"

pub fn title_from(text: Str) -> Text {
  if text.is_blank() { usual_title } else { text.trim().first_chars(longest_title) }
}

pub fn address_of(puzzle: Puzzle, title: Str) -> Href {
  // A hole in an Href would escape the code's slashes too.
  address = "#{code_of(puzzle)}/{title_from(title).percent_encode()}"
  safe_href(address) else panic("a fragment is a safe address")
}

// Returns none if the address is damaged, or its puzzle can't be solved.
pub fn song_at(fragment: Str) -> Song? {
  claim if result is some(opened) {
    any strikes: List<Lever> { can_finish(opened.puzzle, [], strikes) }
  }

  song = if fragment.to_int() is some(number) {
    if not (1 <= number <= songs.size) { return none }
    songs[number - 1]
  } else {
    try written_song(fragment)
  }

  if best_solution(song.puzzle) is none { return none }
  song
}

fn written_song(fragment: Str) -> Song? {
  parts = fragment.split('/').list()

  // Only the slash after the levers shows that none of them was cut off.
  if parts.size < 4 { return none }
  puzzle = try notation.parse_start(fragment)
  Song {
    title: title_from(parts[3..].join("/")),
    tip: "This one was pinned in the workshop. Send a friend its link, and see who finds par.",
    puzzle,
  }
}

// Wherever a written-out link is cut, what's left is refused or is read as the same puzzle.
pub proof fn cutting_changes_no_puzzle(whole: Str, cut: Str) {
  require cut.bytes.is_prefix_of(whole.bytes)
  claim if written_song(cut) is some(opened) { written_song(whole)?.puzzle == opened.puzzle }

  parts_three(whole.bytes, '/')
  parts_three(cut.bytes, '/')
}
