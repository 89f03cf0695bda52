// The order of service, from the last fold to the crowning.
import ./band
import ./duel
import ./patter
import ./rules/board { Player }
import ./rules/slice { CrossSection }

pub type Rite = presenting | cutting | reading | crowned

pub var rite = Rite.presenting
var is_skipped = false
var layers_read = 0
var dishes_read = 0

pub live section = CrossSection(duel.revealed())
pub live layers_shown = if @rite == :crowned { @section.layers } else { @layers_read }

pub live found = if @rite == :crowned {
  @section.findings
} else {
  @section.findings.first_items(@dishes_read).list()
}

// This is the dish that's being announced, if there is one.
pub live announced = if @rite == :reading {
  @found.last_where(finding => finding.layer == @layers_read)
} else {
  none
}

pub live speech = match @rite {
  :presenting => "Too small to fold! Hush, everyone. Bring the knife."
  :cutting => "By the lanterns and the tide, let the parcel be opened."
  :reading => patter.on_reading(@announced)
  :crowned => patter.on_crowning(@section.winner())
}

// After a tie, both wear a crown.
pub fn is_crowned(player: Player) -> Bool {
  @rite == :crowned and @section.winner() != player.other()
}

task officiate {
  run while duel.board.is_finished() and not @is_skipped

  await sleep(2s)
  @rite = :cutting
  band.play(:procession)
  await sleep(2s)
  @rite = :reading
  while @layers_read < @section.layers { await read_layer() }
  await sleep(1s)
  crown()
}

fn read_layer() {
  @layers_read += 1
  band.play(:layer)
  await sleep(700ms)
  while @section.findings.get(@dishes_read)?.layer == @layers_read {
    band.salute(@section.findings[@dishes_read].dish.owner)
    @dishes_read += 1
    await sleep(2s)
  }
}

fn crown() {
  @rite = :crowned
  band.play(:fanfare)
}

pub fn skip_ahead() {
  @is_skipped = true
  crown()
}

pub fn reset() {
  @rite = :presenting
  @is_skipped = false
  @layers_read = 0
  @dishes_read = 0
}
