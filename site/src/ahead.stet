// What the guest can do about thinking ahead, by a button or a key.
import ./aim
import ./duel
import ./rules/menu { Recipe }
import ./rules/plans { FoldPair }
import ./shown

pub table Control | label: Str {
  open            | "Think ahead"
  leave           | "Back to the duel"
  skip            | "Skip her turn"
  step_back       | "Step back"
  play_first      | "Play my first move"
}

pub fn can_use(control: Control) -> Bool {
  trial = shown.scratch else return control == :open and duel.is_guests_turn
  is_still = shown.motion is :still
  match control {
    :open => false
    :leave => true
    :skip => is_still and trial.can_skip()
    :step_back | :play_first => is_still and not trial.turns.is_empty()
  }
}

pub fn press(control: Control) {
  if not can_use(control) { return }

  // A move that was being readied on one sheet mustn't be made on another.
  aim.clear()
  match control {
    :open => shown.open_trial()
    :leave => shown.drop_trial()
    :skip => shown.skip_turn()
    :step_back => shown.step_back()
    :play_first => play_first_move()
  }
}

fn play_first_move() {
  move = shown.scratch?.first_move() else panic("a trial began with no move")
  shown.drop_trial()
  match move {
    :lay(_, _) => shown.play(move)
    :fold(fold) => aim.choose(fold)
  }
}

pub fn two_folds_offered(recipe: Recipe) -> FoldPair? {
  if can_use(:open) { plans.two_folds_making(duel.board, recipe) } else { none }
}

pub fn show_two_folds(pair: FoldPair) {
  shown.open_trial_after(pair.first)
  aim.choose(pair.second)
}
