// The panel that shows the bell's tune, or says that there is none.
import ../state/bell
import ./score { Score }

pub view Stage() {
  <section class="panel stage" aria-label="The bell's tune">
    if bell.current is some(shown) {
      <header><h2>"A new tune"</h2></header>
      <Score shown={shown}/>
    } else {
      <h2 role="alert">"No tune qualifies"</h2>
    }
  </section>
}
