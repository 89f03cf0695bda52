// What the page hands the cook, judged by the moves that she makes.
import test_tabs { wait }
import ./rules/board { Move }
import ./rules/grid { Fold, Square }
import ./visit { open_duel, saved_log }

with test_tabs

// These moves leave her one fold that fills two of her orders, and none of the guest's.
const blunder: List<Move> = [
  :fold(Fold { edge: :bottom, depth: 4 }),
  :fold(Fold { edge: :right, depth: 5 }),
  :lay(:banana, Square { column: 4, row: 3 }),
]

const best_reply = Move.fold(Fold { edge: :top, depth: 2 })

// Her search has some luck in it, so she's shown the same blunder several times.
const tries = 6

fn times_punished(is_gentle: Bool) -> Int {
  var times = 0
  for _ in 0..tries {
    tab = open_duel(blunder, is_gentle)
    wait(6s)
    if saved_log(tab).moves[blunder.size] == best_reply { times += 1 }
    tab.close()
  }

  times
}

test "for the crown, she always finds the fold that suits her own hand" {
  set_time_limit(3m)
  expect times_punished(is_gentle: false) == tries
}
