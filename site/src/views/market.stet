// The night market: sky, sea, skyline, lanterns and crowd. It's wider than any window, and is
// cropped to fit.
import ../art/people
import ../art/sprite { Ink }
import ../art/waterfront
import ./pixels { Stamp }

const width = 864
const height = 52
const horizon = 36

// The skyline repeats at this distance, and the string of lanterns is tied up at this one.
const block = 144
const swag = 48

pub view Market(is_cheering: Bool) {
  <svg
    class="market"
    viewBox="0 0 {width} {height}"
    preserveAspectRatio="xMidYMax slice"
    aria-hidden="true"
  >
    <path d={specks(90, 0, horizon - 8, 1)} fill={Ink.dough.color}/>
    <path d={specks(170, horizon + 1, height, 6)} fill={Ink.plum.color}/>
    <Stamp sprite={waterfront.moon} x={width / 2 - 40} y={14}/>
    for x in 0..width by block {
      <Stamp sprite={waterfront.old_town} x={x + 52} y={horizon - 12}/>
      <Stamp sprite={waterfront.house_of_wonders} x={x + 19} y={horizon - 21}/>
      <Stamp sprite={waterfront.palm} x={x + 75} y={horizon - 15}/>
      <g class="dhow"><Stamp sprite={waterfront.dhow} x={x + 104} y={horizon - 11}/></g>
    }
    <rect y={horizon} width={width} height="1" fill={Ink.plum.color}/>
    <Lanterns/>
    <Crowd is_cheering={is_cheering}/>
  </svg>
}

// Scatters stars or ripples between two heights, in the same places every time.
fn specks(count: Int, top: Int, bottom: Int, length: Int) -> Text {
  List
    .filled_by(
      count,
      i => "M{i * 211 % width} {top + i * i * 7 % 31 % (bottom - top)}h{length}v1h-{length}z",
    )
    .join("")
}

fn sag(x: Int) -> Int { x % swag * (swag - x % swag) / 130 }

view Lanterns() {
  <path d={List.filled_by(width, x => "M{x} {sag(x)}h1v1h-1z").join("")} fill={Ink.cocoa.color}/>
  for index in 0..width * 2 / swag {
    x = index * swag / 2 + swag / 4
    <g class="lantern" style.animation-delay="{index * 370 % 2000}ms">
      <Stamp sprite={waterfront.lanterns[index % waterfront.lanterns.size]} x={x - 2} y={sag(x)}/>
    </g>
  }
}

view Crowd(is_cheering: Bool) {
  <g class.cheering={is_cheering}>
    for index in 0..width / 12 {
      <g class="onlooker" style.animation-delay="{index * 130 % 400}ms">
        <Stamp
          sprite={people.onlookers[index * 7 % people.onlookers.size]}
          x={index * 12 + index * index % 5}
          y={height - 14 + index % 2}
        />
      </g>
    }
  </g>
}
