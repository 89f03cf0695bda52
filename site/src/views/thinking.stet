// The buttons for thinking ahead.
import ../ahead { Control }
import ../shown

pub view TrialControls() {
  <div class="trial-controls" role="group" aria-label="Thinking ahead">
    // One button leads in and out, so that it keeps the keyboard's focus.
    <ControlButton control={if shown.is_trial { :leave } else { :open }}/>
  </div>
}

view ControlButton(control: Control) {
  <button disabled={not ahead.can_use(control)} on.click={ahead.press(control)}>
    {control.label}
  </button>
}
