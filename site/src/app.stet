// A medicine show in six acts, about regression to the mean.
import widgets/dialog
import widgets/tabs
import widgets/tooltips
import ./desk/back { Back }
import ./desk/desk { Desk }
import ./desk/loader
import ./picture/theater { Theater }
import ./playbill/bottle_act
import ./playbill/playbill { Playbill }
import ./playbill/trial_act
import ./playbill/trick_act
import ./rules/scene { Act }
import ./rules/tent { Tent }
import ./state

// No handler gets other scores except by loading them, asking for a new crowd or moving the slider.
claim never uses Tent.new except [state.tonight, Tent.restart]

claim never uses Tent.restart except [
  loader.Loader,
  desk.NewCrowd,
  trial_act.try_a_city,
  bottle_act.invent_a_town,
]

claim never uses Tent.set_luck except [trick_act.LuckSlider]

view Page() {
  <div class="page light">
    <Back/>
    <header class="masthead">
      <h1>"The Miracle Hiccup Cure"</h1>
      <Desk/>
    </header>
    <main>
      <tabs.Tabs
        id="acts"
        class="acts"
        aria-label="Acts"
        items={Act.all}
        selected={state.current.act()}
        on.select={state.play(:go_to(value))}
      >
        view label(act) { <b>"{act.numeral} "</b><span>{act.title}</span> }
      </tabs.Tabs>
      <tabs.Panel id="acts" class="house">
        <Theater
          show={state.current}
          label={state.revealed?.contents}
          on.hook={state.play(:set_seats(value))}
        />
        <Playbill show={state.current}/>
      </tabs.Panel>
    </main>
    <dialog.ConfirmDialog/>
    <tooltips.Tooltips/>
  </div>
}
