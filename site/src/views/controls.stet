// The bar that says how the game stands, and offers what to do about it.
import icons { Icon }
import ../navigation
import ../session
import ../songbook { songs }
import ../wording

pub view Controls() {
  needs_undo = session.verdict is :astray(_) or session.game.is_stuck()
  is_solved = session.verdict == :solved
  is_fresh = session.game.strikes.is_empty()

  <footer class="controls" class.astray={needs_undo} class.solved={is_solved}>
    if is_solved {
      <span class="medal" class.gold={session.is_at_par}><Icon name={icons.bell}/></span>
    }
    <p role="status">
      if session.hint is some(hint) {
        {wording.advice(hint)}
      } else {
        {wording.standing(session.game, session.par)}
      }
    </p>
    // The buttons stand against the end of the bar, so one that comes and goes is before them.
    if is_solved and navigation.song_number is some(number) and number < songs.size {
      <a class="button primary" href="#{number + 1}">
        "Next tune"<Icon name={icons.arrow_right}/>
      </a>
    }
    <div class="buttons">
      <button disabled={session.is_at_par} on.click={session.ask_for_hint()}>
        <Icon name={icons.lightbulb}/>"Hint"
      </button>
      <button class.primary={needs_undo} disabled={is_fresh} on.click={session.undo()}>
        <Icon name={icons.undo_2}/>"Undo"
      </button>
      <button disabled={is_fresh} on.click={session.start_over()}>
        <Icon name={icons.rotate_ccw}/>"Start over"
      </button>
      if navigation.song_number is none {
        <button on.click={await navigation.copy_link()}>
          <Icon name={icons.link}/>"Copy link"
        </button>
      }
    </div>
  </footer>
}
