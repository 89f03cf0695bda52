// Draws sprites.
import ../art/food
import ../art/lettering
import ../art/people { Mood }
import ../art/sprite { Ink, Sprite }
import ../rules/board { Player }
import ../rules/menu { Filling }

// A sprite inside a larger picture.
pub view Stamp(sprite: Sprite, x: Int = 0, y: Int = 0) {
  <g transform="translate({x} {y})">
    for patch in sprite.patches { <path d={patch.path} fill={patch.ink.color}/> }
  </g>
}

// A sprite by itself. It's decoration, so put words beside it.
pub view Picture(sprite: Sprite, ...svg) {
  <svg viewBox="0 0 {sprite.width} {sprite.height}" aria-hidden="true" ...>
    <Stamp sprite={sprite}/>
  </svg>
}

pub view Food(filling: Filling) {
  <Picture sprite={food.picture(filling)} class="food" data-filling={filling.name}/>
}

// Words in the pixel font. Their height is set by --lettering.
pub view Lettering(text: Str, ink: Ink = :gold) {
  <Picture sprite={lettering.write(text, ink)} class="lettering"/>
  <span class="sr-only">{text}</span>
}

pub view Portrait(player: Player, mood: Mood, is_crowned: Bool) {
  <svg class="portrait" viewBox="0 -6 32 36" aria-hidden="true" data-mood={mood.name}>
    <Stamp sprite={if player == :cook { people.cook } else { people.guest }}/>
    <Stamp sprite={people.face(mood)} x={people.face_x} y={people.face_y}/>
    if is_crowned {
      <g class="crown"><Stamp sprite={people.crown} x={9} y={-5}/></g>
    }
  </svg>
}
