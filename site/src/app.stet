// A medicine show in five acts, about regression to the mean.
import widgets/tooltips
import ./desk/desk { Desk }
import ./picture/theater { Theater }
import ./playbill/playbill { Playbill }
import ./state

view Page() {
  <div class="page light">
    <header class="masthead">
      <h1>"The Miracle Hiccup Cure"</h1>
      <Desk/>
    </header>
    <main class="house">
      <Theater show={state.current} on.hook={state.play(:set_seats(value))}/>
      <Playbill show={state.current}/>
    </main>
    <tooltips.Tooltips/>
  </div>
}
