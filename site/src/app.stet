import ./views/banner { Banner }
import ./views/bowls { Bowls }
import ./views/griddle { Griddle }
import ./views/turn_bar { TurnBar }

view Page() {
  <div class="page dark">
    <Banner/>
    <Stall/>
  </div>
}

view Stall() {
  <main class="stall">
    <div class="wing"><Bowls/></div>
    <div class="middle"><TurnBar/><Griddle/></div>
    <div class="wing"></div>
  </main>
}
