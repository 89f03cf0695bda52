// The duel that's being played: whose turn it is, and the move that's under way.
import storage
import worker
import ./band
import ./cook/mind
import ./logbook { Logbook, Tally }
import ./rules/board { Move }
import ./rules/game { Game, Outlook }
import ./rules/grid { Fold }

// The cook shows the preview of her fold before she makes it, as the guest has to.
pub type Motion = still | announcing(Fold) | folding(Fold)

// She waits long enough for the guest to read what she has just said.
const pondering_time = 2s
const announcing_time = 2600ms

// This matches --folding-time in style.css.
pub const folding_time = 800ms

live saved = storage.slot<Logbook?>("duel", none)
live saved_tally = storage.slot("tally", Tally {})
pub live tally = @saved_tally.value

var opening = @saved.value else Logbook { seed: new_seed() }

// This holds the cook's secrets, so it's kept from the views.
var current = @opening.replay()
pub var motion = Motion.still

pub live spectacle = @current.spectacle
pub live board = @current.spectacle.board
pub live guest = @current.guest
pub live is_guests_turn = @board.mover == :guest and @motion is :still and not @board.is_finished()

pub live was_dish_served =
  @current.spectacle.turns.last() is some(turn) and not turn.served.is_empty()

pub fn guests_outlook() -> Outlook { @current.outlook(:guest) }

// Both hands are shown once the duel is over.
pub fn revealed() -> Game {
  if not @board.is_finished() { panic("a duel's secrets were asked for before its end") }
  @current
}

fn new_seed() -> Int { Random.below(1_000_000_000) }

task keep_first_deal {
  if @saved.value is none { @saved.set(@opening) }
}

pub fn begin(is_gentle: Bool) {
  play.stop()
  @opening = Logbook { seed: new_seed(), is_gentle }
  @current = @opening.replay()
  @motion = :still
  @saved.set(@opening)
}

pub action play(move: Move) {
  skip if running

  if @is_guests_turn and @board.allows(move) { await perform(move) }
}

task cooks_turn {
  run while @board.mover == :cook and not @board.is_finished()

  began = Clock.monotonic()
  outlook = @current.outlook(:cook)
  effort = @opening.effort()
  seed = new_seed()
  chosen = await worker.run(() => mind.choose(outlook, effort, seed))

  // If a worker can't be started, she thinks on the page's own thread.
  move = chosen else mind.choose(outlook, effort, seed)
  await sleep(max(pondering_time - (Clock.monotonic() - began), 0s))
  if move is :fold(fold) {
    @motion = :announcing(fold)
    await sleep(announcing_time)
  }

  await perform(move)
}

fn perform(move: Move) {
  save(move)
  if move is :fold(fold) {
    @motion = :folding(fold)
    band.play(:fold)
    await sleep(folding_time)
  }

  @motion = :still
  if not @current.play(move) { panic("a move stopped being legal while it was under way") }
  if move is :lay(_, _) { band.play(:tile) }
  if @current.spectacle.turns.last()?.served.first() is some(dish) { band.salute(dish.owner) }
}

// A move is saved as it begins, so that a reload can't lose a flap that's in the air.
fn save(move: Move) {
  log = Logbook { ..@opening, moves: @current.spectacle.turns.map(turn => turn.move) + [move] }
  @saved.set(copy log)
  if log.replay().spectacle.board.is_finished() { @saved_tally.change(it => it.count(log)) }
}
