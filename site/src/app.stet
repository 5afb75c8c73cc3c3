// A medicine show in five acts, about regression to the mean.
import ./picture/theater { Theater }
import ./state

view Page() {
  <div class="page light">
    <header class="masthead">
      <h1>"The Miracle Hiccup Cure"</h1>
    </header>
    <main><Theater show={state.current}/></main>
  </div>
}
