// Turns the band on and off.
import icons { Icon }
import ../band

pub view SoundButton() {
  <button aria-label="Sound" aria-pressed={band.is_on} on.click={band.toggle()}>
    <Icon name={if band.is_on { icons.volume_2 } else { icons.volume_x }}/>
  </button>
}
