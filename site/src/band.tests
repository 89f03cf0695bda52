import test_tabs { wait }
import ./visit { open_script }

data Ear {}

Ear is Speaker {
  fn switch_on(self) {}
  fn pluck(self, _pitch: Int, _delay_seconds: F64) {}
}

with test_tabs, Speaker = Ear {}

fn pitches_heard() -> List<Int> {
  if Speaker.switch_on.calls.is_empty() { return [] }
  Speaker.pluck.calls.map(call => call.args.pitch)
}

test "a tile is heard while the sound is on, and nothing is once it's off" {
  tab = open_script(0)
  tab.click("Sound")
  tab.click("egg, 4 left")
  tab.click("A1: dough")
  tab.click("Sound")
  wait(10s)
  expect pitches_heard() == phrase(:tile).pitches
}

test "turning the sound on during the ceremony lets the rest of it be heard" {
  tab = open_script(7)
  tab.click("Sound")
  wait(3s)
  expect pitches_heard() == phrase(:procession).pitches
}
