// A short guide for beside the griddle, and the full rules in a dialog.
import widgets/dialog
import widgets/shortcuts
import widgets/tabs
import ../keys
import ../rules/board { parcel_area }
import ../rules/menu { Recipe }
import ./pixels { Food, Lettering }

table Topic | title: Str {
  rules     | "Rules"
  thinking  | "Think ahead"
  recipes   | "Recipes"
  keyboard  | "Keys"
}

pub view Primer() {
  <section class="primer">
    <h2>"How to cook"</h2>
    <ul>
      <li><b>"Lay. "</b>"Pick a filling, then a square. A green + lines up one of your orders."</li>
      <li><b>"Or fold. "</b>"Drag the dough, or press an arrow, to see what will touch."</li>
      <li><b>"Mind the oil. "</b>"You can’t lift the red edge, or lay a tile along it."</li>
      <li>
        <b>"Stay upright. "</b>
        "At {parcel_area} squares the parcel is sliced. Upside-down dishes pay half."
      </li>
      <li><b>"Think ahead. "</b>"Try a plan on a scratch sheet. She won’t see it."</li>
    </ul>
  </section>
}

pub view HelpButton() {
  var is_open = false
  var topic = Topic.rules

  <button on.click={@is_open = true}>"Help"</button>
  if @is_open {
    <dialog.Dialog class="help" aria-label="Help" on.close={@is_open = false}>
      <header>
        <h2><Lettering text="House rules"/></h2>
        <button on.click={@is_open = false}>"Close"</button>
      </header>
      <tabs.Tabs
        id="help"
        aria-label="Topics"
        items={Topic.all}
        selected={@topic}
        on.select={@topic = value}
      >
        view label(tab) { {tab.title} }
      </tabs.Tabs>
      <tabs.Panel id="help">
        match @topic {
          :rules => <Rules/>
          :thinking => <Thinking/>
          :recipes => <Recipes/>
          :keyboard => <Keyboard/>
        }
      </tabs.Panel>
    </dialog.Dialog>
  }
}

view Rules() {
  <ul>
    <Rule
      title="A turn"
      text={"""
        Lay one filling on a square that has dough on top, or fold an edge over along any
        crease.
        """}
    />
    <Rule
      title="A fold"
      text={"""
        The flap lands in mirror image, with its layers reversed. A big flap overhangs the rest.
        """}
    />
    <Rule
      title="A touch"
      text={"""
        Where two squares meet, their highest fillings touch. The dough is so thin that a
        buried filling still counts. It’s striped, or on a flap has a dotted edge. The little
        picture in a square’s corner is its lowest filling, which comes to the top if that square
        is folded over.
        """}
    />
    <Rule
      title="An order"
      text={"""
        Egg onto mince means that the egg is on the flap. Anyone’s fold can fill anyone’s order,
        and its owner draws another. Mama Zuhura never sees your hand, but she guesses from your
        moves.
        """}
    />
    <Rule
      title="The oil"
      text={"""
        Nobody may lift the red edge, or lay a tile along it. The dashed edge will be red on the
        next turn.
        """}
    />
    <Rule
      title="The crown"
      text={"""
        At {parcel_area} squares or fewer, the parcel is sliced. Each dish pays its price if
        it’s the right way up, and half if it isn’t, so watch which way its flag points. The
        most coins wins.
        """}
    />
    <Rule
      title="The last fold"
      text={"""
        Its preview says what your dishes would pay, and who would be crowned. If that depends on
        her secret prices or orders, you’ll have to wait for the slicing.
        """}
    />
  </ul>
}

view Thinking() {
  <ul>
    <Rule
      title="A trial"
      text={"""
        On your turn, “Think ahead” puts a scratch copy of the duel on the griddle. Move for
        yourself and for her in turn. You may skip her turn, but not your own. Nothing there is
        real, and she never learns what you tried.
        """}
    />
    <Rule
      title="The oil"
      text={"""
        The first turn has the present oil, and the second the foretold edge, even if you skip it.
        Later oil is unknown, and forbids nothing, though the real oil may spoil your plan.
        """}
    />
    <Rule
      title="Orders"
      text={"""
        Anyone’s fold fills your orders. Their replacements stay face down, and can’t be filled. A
        touch that she may hold is listed as a “maybe” dish, with no owner or price.
        """}
    />
    <Rule
      title="The end"
      text={"""
        At {parcel_area} squares or fewer, the trial stops and says what your dishes would pay.
        So does the last fold’s preview, but a trial crowns nobody. Maybe dishes don’t count.
        If you had a face-down card, it says “at least”, since the real moves might fill that too.
        """}
    />
    <Rule
      title="Leaving"
      text={"""
        “Step back” undoes a turn, and “Back to the duel” drops the trial. So does “Play my first
        move”, which then lays that tile for real, or previews that fold and waits for “Fold it!”
        """}
    />
    <Rule
      title="Two folds"
      text={"""
        An order offers “Two folds: show” if a fold, a skip and another fold would fill it. That
        opens the trial, with the second fold previewed. In the real duel, she won’t skip!
        """}
    />
  </ul>
}

view Rule(title: Str, text: Str) {
  <li><b>"{title}. "</b>{text}</li>
}

view Recipes() {
  <ul class="recipes">
    for recipe in Recipe.all {
      <li>
        <span class="pairing"><Food filling={recipe.upper}/><Food filling={recipe.lower}/></span>
        <p><b>{recipe.title}</b>" {recipe.upper.name} onto {recipe.lower.name}"</p>
      </li>
    }
  </ul>
}

view Keyboard() {
  <div class="stack">
    <p>
      "The arrow keys choose a fold. If you’re holding a filling they move it, and Enter lays it."
      " With Shift they go from square to square, and list the layers of a thick one."
    </p>
    <shortcuts.Sheet commands={keys.commands}/>
  </div>
}
