// The parcel on its platter, as it's cut open and read.
import ../art/lettering
import ../art/parcel { crust, layer_height }
import ../art/people
import ../art/sprite { Ink }
import ../ceremony
import ../rules/slice { Finding }
import ./pixels { Stamp }

const width = 160

// The parcel's height includes room for at least this many layers.
const fewest_layers = 2

live layers = max(ceremony.section.layers, fewest_layers)
live height = max(parcel.height(@layers) + 42, 92)
live column_width = parcel.inner_width / ceremony.section.columns

// A filling's grain repeats every ten pixels. What's left over keeps it clear of the dividers.
live seam_width = @column_width / 10 * 10

pub view Platter() {
  table_top = @height - 12

  <svg
    class="platter"
    viewBox="0 0 {width} {@height}"
    role="img"
    aria-label="The parcel, with {ceremony.layers_shown} of its {ceremony.section.layers} layers showing"
  >
    <g transform="scale(2)"><Stamp sprite={parcel.rays(width / 2, @height / 2)}/></g>
    <Stamp sprite={parcel.canopy(width)}/>
    <rect y={table_top} width={width} height="12" fill={Ink.plum.color}/>
    <Stamp sprite={parcel.canopy(width)} y={table_top}/>
    <path d="M6 {table_top - 4}h148v2h-6v2H12v-2H6z" fill={Ink.white.color}/>
    if ceremony.rite != :crowned {
      <Stamp sprite={people.crown} x={width / 2 - 7} y={13}/>
    }
    <g transform="translate({(width - parcel.width) / 2} {table_top - 4 - parcel.height(@layers)})">
      if ceremony.rite is :presenting | :cutting {
        <Stamp sprite={parcel.whole(@layers)}/>
      } else {
        <Inside/>
      }
      if ceremony.rite == :cutting {
        <g class="knife" style.--depth="{parcel.height(@layers)}px">
          <Stamp sprite={parcel.knife} x={parcel.width / 2 + 20} y={-parcel.knife.height}/>
        </g>
      }
    </g>
    if ceremony.rite == :crowned { <Confetti/> }
  </svg>
}

fn left_of(column: Int) -> Int { crust + column * @column_width }
fn top_of(layer: Int) -> Int { crust + (layer - 1) * layer_height }

view Inside() {
  <Stamp sprite={parcel.cut_open(@layers, ceremony.section.columns)}/>
  for index, morsel in ceremony.section.morsels key index {
    if morsel.layer > ceremony.layers_shown { continue }
    <g class="morsel" data-filling={morsel.filling.name}>
      <Stamp
        sprite={parcel.seam(morsel.filling, @seam_width)}
        x={left_of(morsel.column) + (@column_width - @seam_width) / 2}
        y={top_of(morsel.layer) + 2}
      />
    </g>
  }
  for finding in ceremony.found key finding.dish.recipe { <Rosette finding={finding}/> }
}

// This is pinned on the seam between a dish's two fillings.
view Rosette(finding: Finding) {
  ink: Ink = if finding.dish.owner == :guest { :green } else { :red }

  <g
    class="rosette"
    transform="translate({left_of(finding.column) + @column_width / 2} {top_of(finding.layer)})"
  >
    <path d="M-4-5h9v1h1v7H5v1h-9V3h-1v-7h1z" fill={Ink.night.color}/>
    <rect x="-4" y="-4" width="9" height="7" fill={ink.color}/>
    <Stamp sprite={lettering.write("{finding.coins()}", :white)} x={-2} y={-3}/>
  </g>
}

view Confetti() {
  for index in 0..48 {
    <rect
      class="confetti"
      x={index * 67 % width}
      y="-2"
      width="2"
      height="2"
      fill={Ink.all[3 + index % 5].color}
      style.--depth="{@height + 2}px"
      style.animation-delay="{index * index * 130 % 3000}ms"
    />
  }
}
