// The screen on which a song is played.
import icons { Icon }
import ../links
import ../navigation
import ../progress
import ../ringing
import ../session
import ./belfry { Belfry }
import ./controls { Controls }
import ./keyboard { Keyboard }
import ./tune { Tune }
import ./wheel { Wheel }

pub view Play() {
  <main>
    <section class="sheet">
      <Heading/>
      <Tune places={session.places} current={ringing.recital_place else next_place()}/>
    </section>
    <div class="machine" key={links.code_of(session.song.puzzle)}>
      <div class="drum-case" class.crowded={session.song.puzzle.levers.size > 12}>
        // The key cuts to the replay and back, where the drum would otherwise spin in silence.
        <Wheel
          key={session.is_pealing}
          drum={session.song.puzzle.drum}
          passed={session.shown.notches_passed()}
          previewed_turn={session.previewed?.turn else 0}
        />
      </div>
      <div class="tower">
        <Belfry bells={session.song.puzzle.bells()}/>
        <Keyboard/>
      </div>
    </div>
    <Controls/>
  </main>
}

fn next_place() -> Size? {
  :unfinished(rung) = session.verdict else return none
  rung
}

view Heading() {
  <header>
    <hgroup>
      <h2>
        if navigation.song_number is some(number) { "{number}. " }
        {session.song.title}
      </h2>
      <p>{session.song.tip}</p>
    </hgroup>
    <ListenButton/>
    <dl class="tally">
      <div><dt>"Strikes"</dt><dd>{session.game.strikes.size}</dd></div>
      <div><dt>"Par"</dt><dd>{session.par}</dd></div>
      <div>
        <dt>"Best"</dt>
        <dd>
          if progress.best(session.song.puzzle) is some(best) { {best} } else { "–" }
        </dd>
      </div>
    </dl>
  </header>
}

view ListenButton() {
  <button
    class="listen"
    class.primary={session.game.strikes.is_empty()}
    on.click={session.toggle_performance()}
  >
    if session.is_performing {
      <Icon name={icons.square}/>"Stop"
    } else if session.verdict == :solved {
      <Icon name={icons.bell_ring}/>"Ring again"
    } else {
      <Icon name={icons.play}/>"Listen"
    }
  </button>
}
