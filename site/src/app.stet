// A medicine show in five acts, about regression to the mean.
import widgets/tabs
import widgets/tooltips
import ./desk/desk { Desk }
import ./picture/theater { Theater }
import ./playbill/playbill { Playbill }
import ./rules/show { Act }
import ./state

view Page() {
  <div class="page light">
    <header class="masthead">
      <h1>"The Miracle Hiccup Cure"</h1>
      <Desk/>
    </header>
    <main>
      <tabs.Tabs
        id="acts"
        class="acts"
        aria-label="Acts"
        items={Act.all}
        selected={state.current.act()}
        on.select={state.play(:go_to(value))}
      >
        view label(act) { <b>"{act.numeral} "</b><span>{act.title}</span> }
      </tabs.Tabs>
      <tabs.Panel id="acts" class="house">
        <Theater show={state.current} on.hook={state.play(:set_seats(value))}/>
        <Playbill show={state.current}/>
      </tabs.Panel>
    </main>
    <tooltips.Tooltips/>
  </div>
}
