// Draws sprites.
import ../art/food
import ../art/sprite { Sprite }
import ../rules/menu { Filling }

// A sprite inside a larger picture.
pub view Stamp(sprite: Sprite, x: Int = 0, y: Int = 0) {
  <g transform="translate({x} {y})">
    for patch in sprite.patches { <path d={patch.path} fill={patch.ink.color}/> }
  </g>
}

// A sprite by itself. It's decoration, so put words beside it.
pub view Picture(sprite: Sprite, ...svg) {
  <svg viewBox="0 0 {sprite.width} {sprite.height}" aria-hidden="true" ...>
    <Stamp sprite={sprite}/>
  </svg>
}

pub view Food(filling: Filling) {
  <Picture sprite={food.picture(filling)} class="food" data-filling={filling.name}/>
}
