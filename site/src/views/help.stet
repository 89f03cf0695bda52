// A short guide for beside the griddle, and the full rules in a dialog.
import widgets/dialog
import widgets/shortcuts
import widgets/tabs
import ../keys
import ../rules/board { parcel_area }
import ../rules/menu { Recipe }
import ./pixels { Food, Lettering }

table Topic | title: Str {
  rules     | "Rules"
  recipes   | "Recipes"
  keyboard  | "Keys"
}

pub view Primer() {
  <section class="primer">
    <h2>"How to cook"</h2>
    <ul>
      <li><b>"Lay. "</b>"Pick a filling, then a square. A green + lines up one of your orders."</li>
      <li><b>"Or fold. "</b>"Drag the dough, or press an arrow, to see what will touch."</li>
      <li><b>"Mind the oil. "</b>"You can’t lift the red edge, or lay a tile along it."</li>
      <li>
        <b>"Stay upright. "</b>
        "At {parcel_area} squares the parcel is sliced. Upside-down dishes pay half."
      </li>
    </ul>
  </section>
}

pub view HelpButton() {
  var is_open = false
  var topic = Topic.rules

  <button on.click={@is_open = true}>"Help"</button>
  if @is_open {
    <dialog.Dialog class="help" aria-label="Help" on.close={@is_open = false}>
      <header>
        <h2><Lettering text="House rules"/></h2>
        <button on.click={@is_open = false}>"Close"</button>
      </header>
      <tabs.Tabs
        id="help"
        aria-label="Topics"
        items={Topic.all}
        selected={@topic}
        on.select={@topic = value}
      >
        view label(tab) { {tab.title} }
      </tabs.Tabs>
      <tabs.Panel id="help">
        match @topic {
          :rules => <Rules/>
          :recipes => <Recipes/>
          :keyboard => <Keyboard/>
        }
      </tabs.Panel>
    </dialog.Dialog>
  }
}

view Rules() {
  <ul>
    <Rule
      title="A turn"
      text={"""
        Lay one filling on a square that has dough on top, or fold an edge over along any
        crease.
        """}
    />
    <Rule
      title="A fold"
      text={"""
        The flap lands in mirror image, with its layers reversed. A big flap overhangs the rest.
        """}
    />
    <Rule
      title="A touch"
      text={"""
        Where two squares meet, their highest fillings touch. The dough is so thin that a
        buried, striped filling still counts. The little picture in a square’s corner is its
        lowest filling, which comes to the top if that square is folded over.
        """}
    />
    <Rule
      title="An order"
      text={"""
        Egg onto mince means that the egg is on the flap. Anyone’s fold can fill anyone’s order,
        and its owner draws another. Mama Zuhura never sees your hand, but she guesses from your
        moves.
        """}
    />
    <Rule
      title="The oil"
      text={"""
        Nobody may lift the red edge, or lay a tile along it. The dashed edge will be red on the
        next turn.
        """}
    />
    <Rule
      title="The crown"
      text={"""
        At {parcel_area} squares or fewer, the parcel is sliced. Each dish pays its price if
        it’s the right way up, and half if it isn’t, so watch which way its flag points. The
        most coins wins.
        """}
    />
  </ul>
}

view Rule(title: Str, text: Str) {
  <li><b>"{title}. "</b>{text}</li>
}

view Recipes() {
  <ul class="recipes">
    for recipe in Recipe.all {
      <li>
        <span class="pairing"><Food filling={recipe.upper}/><Food filling={recipe.lower}/></span>
        <p><b>{recipe.title}</b>" {recipe.upper.name} onto {recipe.lower.name}"</p>
      </li>
    }
  </ul>
}

view Keyboard() {
  <div class="stack">
    <p>
      "The arrow keys choose a fold. If you’re holding a filling they move it, and Enter lays it."
      " With Shift they go from square to square, and list the layers of a thick one."
    </p>
    <shortcuts.Sheet commands={keys.commands}/>
  </div>
}
