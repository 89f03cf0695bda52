// What's on the griddle: the duel itself, or a trial on a scratch copy of it.
import ./duel { Motion }
import ./rules/board { Move }
import ./rules/game { Outlook }
import ./rules/grid { Fold }
import ./rules/preview
import ./rules/trial { Trial }

pub var scratch: Trial? = none
var scratch_motion = Motion.still

pub live is_trial = @scratch is not none
live spectacle = if @scratch is some(it) { it.now.spectacle } else { duel.spectacle }
pub live board = @spectacle.board
pub live last_move = @spectacle.turns.last()?.move
pub live guest = if @scratch is some(it) { it.now.seat } else { duel.guest }
pub live motion = if @is_trial { @scratch_motion } else { duel.motion }

pub live dishes = if @scratch is some(it) {
  it.placed_dishes()
} else {
  preview.placed_dishes(duel.spectacle)
}

// In a trial, the guest moves for the cook too.
pub live can_move = duel.is_guests_turn and @motion is :still and not @board.is_finished()

pub fn outlook() -> Outlook {
  if @scratch is some(it) { it.outlook() } else { duel.guests_outlook() }
}

pub fn play(move: Move) {
  if @scratch is none { play_for_real(move) } else { try_out(move) }
}

fn play_for_real(move: Move) {
  proved require @scratch is none

  duel.play(move)
}

action try_out(move: Move) {
  skip if running

  if move is :fold(fold) {
    @scratch_motion = :folding(fold)
    await sleep(duel.folding_time)
    @scratch_motion = :still
  }

  if edit @scratch is some(it) { it.play(move) }
}

pub fn open_trial() { @scratch = Trial(duel.guests_outlook()) }

// Opens a trial in which this fold has been made, and her turn skipped.
pub fn open_trial_after(fold: Fold) {
  var begun = Trial(duel.guests_outlook())
  begun.play(:fold(fold))
  begun.skip()
  @scratch = begun
}

pub fn drop_trial() {
  try_out.stop()
  @scratch_motion = :still
  @scratch = none
}

pub fn skip_turn() {
  if edit @scratch is some(it) { it.skip() }
}

pub fn step_back() {
  if edit @scratch is some(it) { it.step_back() }
}
