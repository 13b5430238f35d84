// The Impatient Carillon: play a bell tune in few strikes, by letting a pinned drum ring the rest.
import icons { Icon }
import site
import widgets/toasts
import ./ringing
import ./score
import ./session
import ./speaker { Speaker, WebAudio }
import ./views/belfry { BronzePaint }
import ./views/contents { Contents }
import ./views/play { Play }
import ./views/town { Town }

with Speaker = WebAudio {}

const config = site.Config { base: "./" }

type Overlay = songbook

var overlay: Overlay? = none

view Page() {
  <div class="page dark">
    <BronzePaint/>
    <Town share_rung={score.share_rung(session.places)}/>
    <Masthead/>
    <Play/>
    if @overlay == :songbook { <Contents on.close={@overlay = none}/> }
    <toasts.ToastList/>
  </div>
}

view Masthead() {
  <header class="masthead">
    <h1>"The Impatient Carillon"</h1>
    <button class="ghost" aria-label="Songbook" on.click={@overlay = :songbook}>
      <Icon name={icons.book_open}/><span class="wide-only">"Songbook"</span>
    </button>
    <button
      class="ghost icon"
      aria-label="Mute"
      aria-pressed={ringing.is_muted}
      on.click={ringing.toggle_mute()}
    >
      <Icon name={if ringing.is_muted { icons.volume_x } else { icons.volume_2 }}/>
    </button>
  </header>
}
