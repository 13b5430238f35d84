// The Impatient Carillon: play a bell tune in few strikes, by letting a pinned drum ring the rest.
import icons { Icon }
import site
import widgets/toasts
import ./game { Game }
import ./navigation
import ./progress
import ./ringing
import ./score
import ./session
import ./shelf
import ./speaker { Speaker, WebAudio }
import ./views/belfry { BronzePaint }
import ./views/composer { Composer }
import ./views/contents { Contents }
import ./views/controls
import ./views/game_levers
import ./views/help { Help }
import ./views/mute { MuteButton }
import ./views/play { Play }
import ./views/town { Town }
import ./workshop/finishing
import ./workshop/workshop
import ./keys

with Speaker = WebAudio {}

const config = site.Config { base: "./" }

// Only the keys, the bar of controls and a new address can undo a strike or start over.
claim never uses Game.take_back except [session.undo]
claim never uses session.undo except [keys.press, controls.Controls]
claim never uses session.start_over except [keys.press, controls.Controls, session.open]
claim never uses session.open except [navigation.follow_address]

// Only the keys and the levers strike, and only a strike hurries the drum or records a best.
claim never uses session.strike except [keys.press, game_levers.Baton]
claim never uses Game.catch_up except [session.strike]
claim never uses progress.record except [session.strike]

// Only the two functions that obey Mute start a sound, and only Mute cuts one off.
claim never uses Speaker except [ringing.ring, ringing.sound, Speaker.silence]
claim never uses Speaker.silence except [ringing.obey_mute]

// Only the workshop adds to the player's puzzles, and only their list removes one.
claim never uses shelf.add except [finishing.pin_drum, finishing.keep_machine]
claim never uses shelf.remove except [contents.Shelf]

var shows_songbook = false
var shows_help = false

view Page() {
  has_dialog = @shows_songbook or @shows_help or workshop.is_open

  <div class="page dark" class.covered={has_dialog} on.keydown={keys.press(event)}>
    <BronzePaint/>
    <Town share_rung={score.share_rung(session.places)}/>
    <Masthead/>
    <Play/>
    if @shows_songbook { <Contents on.close={@shows_songbook = false}/> }
    if @shows_help { <Help on.close={@shows_help = false}/> }
    if workshop.is_open { <Composer/> }
    <toasts.ToastList/>
  </div>
}

view Masthead() {
  <header class="masthead">
    <h1>"The Impatient Carillon"</h1>
    <Opener label="Songbook" on.open={@shows_songbook = true}>
      <Icon name={icons.book_open}/>
    </Opener>
    <Opener label="Workshop" on.open={workshop.open()}><Icon name={icons.hammer}/></Opener>
    <Opener label="How to play" on.open={@shows_help = true}>
      <Icon name={icons.circle_help}/>
    </Opener>
    <MuteButton/>
  </header>
}

view Opener(label: Str, children: view(), on.open) {
  <button class="ghost" aria-label={label} on.click={on.open()}>
    children()
    <span class="wide-only">{label}</span>
  </button>
}
