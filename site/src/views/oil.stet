// The spitting oil, and the warning of where it goes next.
import ../duel
import ../rules/grid { Edge }

pub view Oil() {
  <Strip edge={duel.board.next_oil} class="strip simmering"/>
  <Strip edge={duel.board.oil} class="strip spitting"/>
}

view Strip(edge: Edge, ...div) {
  thickness = 100.0 / F64(duel.board.sheet.grid.span(edge))
  <div data-edge={edge.name} style.--thickness="{thickness}%" ...></div>
}

pub view Forecast() {
  <p class="forecast">
    <span><i class="spitting"></i>"Oil: {duel.board.oil.name}"</span>
    <span><i class="simmering"></i>"Next turn: {duel.board.next_oil.name}"</span>
  </p>
}
