import icons { Icon }
import ../ringing

pub view MuteButton() {
  <button
    class="ghost icon"
    aria-label="Mute"
    aria-pressed={ringing.is_muted}
    on.click={ringing.toggle_mute()}
  >
    <Icon name={if ringing.is_muted { icons.volume_x } else { icons.volume_2 }}/>
  </button>
}
