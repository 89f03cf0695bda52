// The top of the page, where the cook stands among the crowd and talks.
import ./market { Market }
import ./pixels { Lettering, Portrait }

pub view Banner() {
  <header class="banner">
    <Market is_cheering={false}/>
    <h1><Lettering text="The Last Fold"/></h1>
    <div class="host"><Portrait player={:cook} mood={:warm} is_crowned={true}/></div>
    <div class="bubble">
      <strong>"Mama Zuhura"</strong>
      <p class="speech" aria-live="polite">"Karibu!"</p>
    </div>
  </header>
}
