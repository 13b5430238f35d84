// The game's levers, in a column for each bell.
import ../drum { Lever }
import ../keys
import ../session
import ../wording
import ./pressable { Pressable }

pub view GameLevers() {
  <div class="oak-frame keyboard" role="group" aria-label="Levers">
    for bell in session.song.puzzle.bells() {
      <div class="column" style.--bell={bell.color}>
        for lever in session.song.puzzle.levers_of(bell) key lever.turn { <Baton lever={lever}/> }
      </div>
    }
  </div>
}

// A locked lever isn't `disabled`, since that would take the focus from it.
view Baton(lever: Lever) {
  <Pressable
    class="plain oak-lever baton"
    class.down={session.shown.lever_down() == lever}
    class.hinted={session.hint == :strike(lever)}
    aria-label={wording.lever_name(lever)}
    aria-disabled={session.verdict is not :unfinished(_)}
    on.press={session.strike(lever)}
    on.pointerenter={session.start_preview(lever)}
    on.pointerleave={session.end_preview(lever)}
    // Once another finger has slid, a new one sends no pointer events.
    on.touchstart={session.start_preview(lever)}
    on.touchend={session.end_preview(lever)}
    on.touchcancel={session.end_preview(lever)}
    on.focus={session.start_preview(lever)}
    on.blur={session.end_preview(lever)}
  >
    <span class="cap">{lever.bell.mark}</span>
    <span class="turn">"+{lever.turn}"</span>
    <kbd>{keys.key_for(session.song.puzzle, lever)}</kbd>
  </Pressable>
}
