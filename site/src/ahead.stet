// What the guest can do about thinking ahead, by a button or a key.
import ./aim
import ./duel
import ./shown

pub table Control | label: Str {
  open            | "Think ahead"
  leave           | "Back to the duel"
}

pub fn can_use(control: Control) -> Bool {
  match control {
    :open => duel.is_guests_turn and not shown.is_trial
    :leave => shown.is_trial
  }
}

pub fn press(control: Control) {
  if not can_use(control) { return }

  // A move that was being readied on one sheet mustn't be made on another.
  aim.clear()
  match control {
    :open => shown.open_trial()
    :leave => shown.drop_trial()
  }
}
