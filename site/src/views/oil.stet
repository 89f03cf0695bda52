// The spitting oil, and the warning of where it goes next.
import ../rules/grid { Edge }
import ../shown
import ../words

pub view Oil() {
  if shown.board.next_oil is some(edge) { <Strip edge={edge} class="strip simmering"/> }
  if shown.board.oil is some(edge) { <Strip edge={edge} class="strip spitting"/> }
}

view Strip(edge: Edge, ...div) {
  thickness = 100.0 / F64(shown.board.sheet.grid.span(edge))
  <div data-edge={edge.name} style.--thickness="{thickness}%" ...></div>
}

pub view Forecast() {
  <p class="forecast">
    <span><i class="spitting"></i>"Oil: {words.oil_name(shown.board.oil)}"</span>
    <span><i class="simmering"></i>"Next turn: {words.oil_name(shown.board.next_oil)}"</span>
  </p>
}
