// The Impatient Carillon: play a bell tune in few strikes, by letting a pinned drum ring the rest.
import icons { Icon }
import site
import widgets/toasts
import ./ringing
import ./score
import ./session
import ./speaker { Speaker, WebAudio }
import ./views/belfry { BronzePaint }
import ./views/contents { Contents }
import ./views/help { Help }
import ./views/play { Play }
import ./views/town { Town }
import ./keys

with Speaker = WebAudio {}

const config = site.Config { base: "./" }

type Overlay = songbook | help

var overlay: Overlay? = none

view Page() {
  <div class="page dark" on.keydown={keys.press(event)}>
    <BronzePaint/>
    <Town share_rung={score.share_rung(session.places)}/>
    <Masthead/>
    <Play/>
    if @overlay == :songbook { <Contents on.close={@overlay = none}/> }
    if @overlay == :help { <Help on.close={@overlay = none}/> }
    <toasts.ToastList/>
  </div>
}

view Masthead() {
  <header class="masthead">
    <h1>"The Impatient Carillon"</h1>
    <Opener target={:songbook} label="Songbook"><Icon name={icons.book_open}/></Opener>
    <Opener target={:help} label="How to play"><Icon name={icons.circle_help}/></Opener>
    <button
      class="ghost icon"
      aria-label="Mute"
      aria-pressed={ringing.is_muted}
      on.click={ringing.toggle_mute()}
    >
      <Icon name={if ringing.is_muted { icons.volume_x } else { icons.volume_2 }}/>
    </button>
  </header>
}

view Opener(target: Overlay, label: Str, children: view()) {
  <button class="ghost" aria-label={label} on.click={@overlay = target}>
    children()
    <span class="wide-only">{label}</span>
  </button>
}
