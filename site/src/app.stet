import widgets/toasts
import widgets/tooltips
import ./band
import ./commentary
import ./cook/hunch
import ./cook/mind
import ./duel
import ./hover
import ./keys
import ./logbook { Logbook }
import ./patter
import ./rules/board { Player }
import ./rules/ending
import ./rules/game { Game, Outlook }
import ./rules/preview
import ./rules/trial { Trial }
import ./shown
import ./speaker { BrowserSpeaker, Speaker }
import ./views/banner { Banner }
import ./views/bowls { Bowls }
import ./views/challenge { Challenge, NewDuelButton }
import ./views/coronation { Coronation }
import ./views/dishes { Dishes }
import ./views/fold_card { Announcer, FoldCard }
import ./views/griddle { Griddle }
import ./views/help { HelpButton, Primer }
import ./views/orders { Orders }
import ./views/sound_button { SoundButton }
import ./views/thinking { TrialControls, TrialTurns }
import ./views/turn_bar { TurnBar }

with Speaker = BrowserSpeaker {}

// The cook never sees your hand. Wherever the page asks for her move, it hands her the cook's
// outlook, just as the game gave it.
claim before mind.choose(given, _, _) { is_outlook_of(:cook, given) }

// Her luck is drawn afresh, since the duel's own seed would tell her the whole deal.
claim before mind.choose(_, _, seed) {
  any Random.below(_) returned drawn { seed == drawn }
}

// Her private guesses leave out what she holds, so nothing else may ask for them.
claim never uses hunch.hunches except [mind.choose]

// Nor does a preview show you hers, even when the fold is her own.
claim before preview.meetings(given, _) { is_yours_or_a_trials(given) }
claim before ending.coins_after(given, _) { is_yours_or_a_trials(given) }

// The crown is foretold from your outlook alone, so it can't hint at her prices either.
claim before ending.crown(given, _) { is_outlook_of(:guest, given) }

// A trial starts from your outlook, and so from nothing that you don't know.
claim before Trial.new(given) { is_outlook_of(:guest, given) }

// Your only way to make a real move is one that won't while a trial is on the griddle. A new duel
// is listed because it stops the move that's under way.
claim never uses duel.play except [shown.play_for_real, duel.begin]

// She always thinks as hard as a logbook says, even when she has to do without a worker.
claim before mind.choose(_, effort, _) {
  any Logbook.effort(_) returned asked { effort == asked }
}

spec fn is_outlook_of(owner: Player, given: Outlook) -> Bool {
  any Game.outlook(_, player) returned outlook { player == owner and identical(outlook, given) }
}

spec fn is_yours_or_a_trials(given: Outlook) -> Bool {
  is_outlook_of(:guest, given) or any Trial.outlook(_) returned tried { identical(tried, given) }
}

view Page() {
  <div
    class="page dark"
    on.pointermove={hover.move_on_page(event)}
    on.pointerup={band.wake()}
    on.keyup={band.wake()}
    on.keydown={keys.press(event)}
  >
    <Banner/>
    <Announcer/>
    if duel.board.is_finished() { <Coronation/> } else { <Stall/> }
    <Challenge/>
    <tooltips.Tooltips/>
    <toasts.ToastList/>
  </div>
}

view Stall() {
  <main class="stall" class.thinking-ahead={shown.is_trial}>
    <div class="wing">
      <Orders/>
      <Bowls/>
      <div class="tools"><NewDuelButton/><HelpButton/><SoundButton/></div>
    </div>
    <div class="middle"><TurnBar/><Griddle/></div>
    <div class="wing">
      <TrialControls/>
      if commentary.current is some(said) { <FoldCard said={said}/> }
      if duel.guest.filled.is_empty() and not shown.is_trial { <Primer/> }
      <Dishes/>
      if shown.scratch is some(trial) { <TrialTurns trial={trial}/> }
    </div>
  </main>
}
