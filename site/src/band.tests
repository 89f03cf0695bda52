import test_tabs { css, wait }
import ./visit { open_script }

data Ear {}

Ear is Speaker {
  fn switch_on(self) {}
  fn pluck(self, _pitch: Int, _delay_seconds: F64) {}
}

with test_tabs, Speaker = Ear {}

fn pitches_heard() -> List<Int> {
  if Speaker.switch_on.calls.is_empty() { return [] }
  Speaker.pluck.calls.map(call => call.args.pitch)
}

test "a tile is heard while the sound is on, and nothing is once it's off" {
  tab = open_script(0)
  tab.click("Sound")
  tab.click("egg, 4 left")
  tab.click("A1: dough")
  tab.click("Sound")
  wait(10s)
  expect pitches_heard() == phrase(:tile).pitches
}

test "turning the sound on, here or in another tab, lets the rest of the ceremony be heard" {
  tab = open_script(7)
  tab.click(css("h1"))
  if each(true, false) { tab.click("Sound") } else { tab.store(:local, "sound", "true") }
  wait(3s)
  expect pitches_heard() == phrase(:procession).pitches
}

type Switching = by_pointer | by_space | by_enter | in_another_tab

test "once the page has been touched, the band is heard just when the button says so" (
  switches: [Switching?; 3],
) {
  set_time_limit(3m)
  tab = open_script(7)
  tab.click(css("h1"))
  var is_wanted = false
  for switching in switches {
    match switching else continue {
      :by_pointer => tab.click("Sound")
      :by_space => tab.press_in("Sound", "space")
      :by_enter => tab.press_in("Sound", "enter")
      :in_another_tab => tab.store(:local, "sound", "{not is_wanted}")
    }

    is_wanted = not is_wanted
  }

  wait(3s)
  expect tab.attribute("Sound", "aria-pressed") == "{is_wanted}"
  expect pitches_heard() == if is_wanted { phrase(:procession).pitches } else { [] }
}
