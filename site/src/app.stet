import ./views/banner { Banner }
import ./views/griddle { Griddle }

view Page() {
  <div class="page dark">
    <Banner/>
    <main class="stall">
      <div class="middle"><Griddle/></div>
    </main>
  </div>
}
