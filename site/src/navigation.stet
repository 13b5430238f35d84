// Opens the song that the address names.
import browser
import router
import widgets/toasts
import ./links { song_at }
import ./progress
import ./session
import ./songbook { songs }

// This is none for a song that came from the workshop.
pub live song_number = songs.find(session.song).map(index => index + 1)

task follow_address {
  restart on router.fragment()

  if song_at(router.fragment()) is some(song) {
    session.open(song)
    return
  }

  if not router.fragment().is_empty() {
    toasts.show(
      "That link has no tune that can be played, so here's one from the songbook.",
      kind: :warning,
    )
  }

  unplayed = songs.find_where(song => progress.best(song.puzzle) is none) else 0
  router.replace("#{unplayed + 1}")
}

pub fn copy_link() {
  if await Clipboard.write(window.location.href) {
    toasts.show("Copied. The link holds the whole puzzle.", kind: :success)
  } else {
    toasts.show("This browser wouldn't copy it. The link is in the address bar.", kind: :warning)
  }
}
