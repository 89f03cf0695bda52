// What the cook says. She goes only by what the crowd has seen, so her guesses are honest ones,
// and they give away nothing of her own hand.
import ./art/people { Mood }
import ./cook/hunch
import ./rules/board { Player }
import ./rules/game { Spectacle, Turn }
import ./rules/menu { Filling }
import ./rules/slice { Finding }

pub data Remark { text: Text, mood: Mood = :warm }

const welcome = "Karibu! One pancake, two cooks, one crown. "
  + "Fold the right fillings onto each other, and it’s yours. Guests go first."

// patter.tests checks that this reads none of the page's vars.
pub fn on_last_turn(spectacle: Spectacle) -> Remark {
  turn = spectacle.turns.last() else return Remark { text: welcome }
  round = spectacle.turns.size / 2
  if not turn.served.is_empty() { return on_serving(turn, round) }
  match (turn.before.mover, turn.move) {
    (:guest, :lay(filling, _)) => Remark { text: guess(spectacle, filling, round), mood: :thinking }
    (:guest, :fold(_)) => Remark { text: in_turn(round, on_guests_fold), mood: :thinking }
    (:cook, :lay(filling, _)) => Remark { text: on_own_tile(filling.name, round) }
    (:cook, :fold(_)) => Remark { text: in_turn(round, on_own_fold) }
  }
}

fn in_turn(round: Int, lines: [Text]) -> Text { lines[round % lines.size] }

const on_guests_fold: List<Text> = [
  "A neat crease. Now what did you just carry across?",
  "Folding already? Pole pole, my dear. The night is long.",
  "Hm. You have moved something that I was fond of.",
]

const on_own_fold: List<Text> = [
  "Just tidying. Forgive me if you had plans for that side.",
  "A little tuck. My grandmother folded first and explained later.",
  "There. Everything has new neighbors. Look again before you move.",
]

fn on_own_tile(name: Str, round: Int) -> Text {
  in_turn(round, [
    "Some {name}, only for the color. You believe me, of course.",
    "A little {name}, just there. Pay it no attention at all.",
    "Forty years at this griddle, and I still say it needs {name}.",
    "I lay my {name} and I ask nothing of it. Your turn, mpenzi.",
  ])
}

fn guess(spectacle: Spectacle, filling: Filling, round: Int) -> Text {
  suspects = hunch.crowds_hunches(spectacle, :guest)
    .filter(it => it.weight > 1.0 and (it.recipe.upper == filling or it.recipe.lower == filling))
  title = suspects.max_by(it => it.weight)?.recipe.title
    else return "Such innocent {filling.name}, all by itself. I don’t trust it."

  in_turn(round, [
    "Do I smell {title}? Don’t tell me. Guessing is half the pleasure.",
    "So, {filling.name}. A suspicious woman would think of {title}.",
    "If I held {title}, I might have put it just there…",
  ])
}

fn titles(turn: Turn, owner: Player) -> Text {
  turn.served.filter(dish => dish.owner == owner).map(dish => "{dish.recipe.title}").join(" and ")
}

fn on_serving(turn: Turn, round: Int) -> Remark {
  (yours, mine) = (titles(turn, :guest), titles(turn, :cook))
  is_own_fold = turn.before.mover == :cook
  if mine.is_empty() {
    return Remark { text: praise(yours, is_own_fold, round), mood: :impressed }
  }

  if yours.is_empty() {
    return Remark { text: boast(mine, is_own_fold, round), mood: :delighted }
  }

  Remark {
    text: "{yours} for you, and {mine} for me. That is how neighbors cook!",
    mood: :delighted,
  }
}

fn praise(dishes: Str, is_own_fold: Bool, round: Int) -> Text {
  if is_own_fold {
    return "Lo! I have folded your {dishes} for you. You hid that beautifully."
  }

  in_turn(round, [
    "Hongera! {dishes}, and well made. Keep your work the right way up.",
    "{dishes}! Safi sana. Who taught you to fold like that?",
    "{dishes}, under my very nose. Listen to that crowd!",
  ])
}

fn boast(dishes: Str, is_own_fold: Bool, round: Int) -> Text {
  if not is_own_fold {
    return "Asante sana! You have made my {dishes} for me. Such a thoughtful guest."
  }

  in_turn(round, [
    "{dishes} for me. You nearly stopped it, you know.",
    "And that makes my {dishes}. I’ll save you the crisp corner.",
    "My {dishes}, just as ordered. Courage, there’s dough left yet.",
  ])
}

pub fn on_reading(announced: Finding?) -> Text {
  finding = announced else return "And what lies beneath?"
  whose = if finding.dish.owner == :guest { "Your" } else { "My" }
  verdict = if finding.is_upright { "the right way up" } else { "upside down, so half price" }
  "{whose} {finding.dish.recipe.title}, {verdict}: {finding.coins()} coins!"
}

pub fn on_crowning(winner: Player?) -> Text {
  match winner {
    some(:guest) =>
      "Hongera! The crown is yours, and I am proud to lose it so. I’ll want it back tomorrow."
    some(:cook) =>
      "The crown stays with me tonight, but the first bite is yours. Karibu tena: come again!"
    none => "Level, to the last coin! Somebody run and fetch my spare crown."
  }
}
