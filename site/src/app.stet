import ./views/griddle { Griddle }

view Page() {
  <div class="page dark">
    <h1>"The Last Fold"</h1>
    <main class="stall">
      <div class="middle"><Griddle/></div>
    </main>
  </div>
}
