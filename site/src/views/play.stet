// The screen on which a song is played.
import icons { Icon }
import ../identity
import ../navigation
import ../progress
import ../ringing
import ../session
import ./belfry { Belfry }
import ./controls { Controls }
import ./game_levers { GameLevers }
import ./game_tune { GameTune }
import ./wheel { Wheel }

// A tune that scrolls has this many pixels for a note. So the narrowest phone shows thirteen, which
// are the last three and the next ten.
const note_width = 24
const notes_behind = 3

pub view Play() {
  <main>
    <section class="sheet">
      <Heading/>
      <ScrollingTune/>
    </section>
    <div class="machine" key={identity.code_of(session.song.puzzle)}>
      <div class="drum-case">
        // The key cuts to the replay and back, where the drum would otherwise spin in silence.
        <Wheel
          key={session.is_pealing}
          drum={session.song.puzzle.drum}
          passed={session.shown.notches_passed()}
          previewed_turn={session.previewed?.turn else 0}
        />
      </div>
      <div class="tower">
        <Belfry bells={session.song.puzzle.bells()}/>
        <GameLevers/>
      </div>
    </div>
    <Controls/>
  </main>
}

// On a small phone the tune is one line, which scrolls to keep up.
view ScrollingTune() {
  live followed = ringing.recital_place else match session.verdict {
    :unfinished(place) | :astray(place) => place
    :solved => session.places.count(place => place.sounded is not none)
  }

  task follow {
    // The player may have scrolled away, so any move brings it back.
    restart on @followed, session.game.strikes, session.song

    loop {
      Window.scroll("song-tune", note_width * max(0, @followed - notes_behind), 0)
      await Window.wait_for(["resize"])
    }
  }

  <GameTune
    id="song-tune"
    style.--note-width="{note_width}px"
    places={session.places}
    current={ringing.recital_place else next_place()}
  />
}

fn next_place() -> Size? {
  :unfinished(rung) = session.verdict else return none
  rung
}

view Heading() {
  <header>
    <hgroup>
      <h2 title={session.song.title}>
        if navigation.song_number is some(number) { "{number}. " }
        {session.song.title}
      </h2>
      <p>{session.song.tip}</p>
    </hgroup>
    <ListenButton/>
    <dl class="tally">
      <div><dt>"Strikes"</dt><dd>{session.game.strikes.size}</dd></div>
      <div><dt>"Par"</dt><dd>{session.par}</dd></div>
      <div>
        <dt>"Best"</dt>
        <dd>
          if progress.best(session.song.puzzle) is some(best) { {best} } else { "–" }
        </dd>
      </div>
    </dl>
  </header>
}

view ListenButton() {
  <button
    class="listen"
    class.primary={session.game.strikes.is_empty()}
    on.click={session.toggle_performance()}
  >
    if session.is_performing {
      <Icon name={icons.square}/>"Stop"
    } else if session.verdict == :solved {
      <Icon name={icons.bell_ring}/>"Ring again"
    } else {
      <Icon name={icons.play}/>"Listen"
    }
  </button>
}
