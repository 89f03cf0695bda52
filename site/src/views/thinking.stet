// The buttons for thinking ahead, and the list of what has been tried.
import ../ahead { Control }
import ../rules/trial { Trial, TrialTurn }
import ../shown
import ../words

pub view TrialControls() {
  <div class="trial-controls" role="group" aria-label="Thinking ahead">
    // One button leads in and out, so that it keeps the keyboard's focus.
    <ControlButton control={if shown.is_trial { :leave } else { :open }}/>
    if shown.is_trial {
      <ControlButton control={:step_back}/>

      // On the second row, a double click can't go on to press "Think ahead" or "Fold it!".
      <ControlButton control={:play_first}/>
      <ControlButton control={:skip}/>
    }
  </div>
}

view ControlButton(control: Control) {
  <button disabled={not ahead.can_use(control)} on.click={ahead.press(control)}>
    {control.label}
  </button>
}

fn describe(turn: TrialTurn) -> Text {
  move = turn.move else return "Her turn is skipped."
  match (turn.before.mover, move) {
    (:guest, :lay(filling, square)) => "You lay {filling.name} on {words.square_name(square)}."
    (:cook, :lay(filling, square)) => "She lays {filling.name} on {words.square_name(square)}."
    (:guest, :fold(fold)) => "You fold {words.fold_name(fold)}."
    (:cook, :fold(fold)) => "She folds {words.fold_name(fold)}."
  }
}

pub view TrialTurns(trial: Trial) {
  <section class="trial-turns">
    <h2>"Trial turns"</h2>
    <div class="notes" aria-live="polite">
      if trial.turns.is_empty() {
        <p>
          "Nothing here is real. Move for yourself, and then for her, to see where a plan leads."
        </p>
      }
      <ol>
        for index, turn in trial.turns key index { <li>{describe(turn)}</li> }
      </ol>
      if trial.board().is_finished() {
        <p class="ending">
          {words.pay_in_trial_note(trial.pay())}
          if not trial.maybes.is_empty() { " Maybe dishes don’t count." }
        </p>
      }
    </div>
  </section>
}
