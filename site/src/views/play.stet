// The screen on which a song is played.
import icons { Icon }
import ../session
import ../wording
import ./belfry { Belfry }
import ./keyboard { Keyboard }
import ./tune { Tune }
import ./wheel { Wheel }

pub view Play() {
  <main>
    <section class="sheet">
      <Heading/>
      <Tune
        places={session.places}
        current={if session.verdict is :unfinished(rung) { some(rung) } else { none }}
      />
    </section>
    <div class="machine">
      <div class="drum-case">
        <Wheel drum={session.song.puzzle.drum} passed={session.game.notches_passed()}/>
      </div>
      <div class="tower">
        <Belfry bells={session.song.puzzle.bells()}/>
        <Keyboard/>
      </div>
    </div>
    <Controls/>
  </main>
}

view Heading() {
  <header>
    <hgroup>
      <h2>{session.song.title}</h2>
      <p>{session.song.tip}</p>
    </hgroup>
    <dl class="tally">
      <div><dt>"Strikes"</dt><dd>{session.game.strikes.size}</dd></div>
      <div><dt>"Par"</dt><dd>{session.par}</dd></div>
    </dl>
  </header>
}

view Controls() {
  is_astray = session.verdict is :astray(_)
  is_fresh = session.game.strikes.is_empty()

  <footer class="controls" class.astray={is_astray} class.solved={session.verdict == :solved}>
    <p role="status">{wording.standing(session.game, session.par)}</p>
    <div class="buttons">
      <button class.primary={is_astray} disabled={is_fresh} on.click={session.undo()}>
        <Icon name={icons.undo_2}/>"Undo"
      </button>
      <button disabled={is_fresh} on.click={session.start_over()}>
        <Icon name={icons.rotate_ccw}/>"Start over"
      </button>
    </div>
  </footer>
}
