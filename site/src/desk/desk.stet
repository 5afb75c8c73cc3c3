// The teacher's buttons, for choosing whose scores the show uses, and for looking them up.
import icons { Icon }
import widgets/menus
import ../state
import ./ledger { Ledger }
import ./loader { Loader }

pub view Desk() {
  var is_loading = false
  var shows_ledger = false

  <div class="desk">
    <NewCrowd/>
    <button on.click={@is_loading = true}><Icon name={icons.upload}/>"Load scores"</button>
    <button on.click={@shows_ledger = true}><Icon name={icons.book_open}/>"Ledger"</button>
  </div>
  if @shows_ledger {
    <Ledger show={state.current} revealed={state.revealed} on.close={@shows_ledger = false}/>
  }
  if @is_loading { <Loader on.close={@is_loading = false}/> }
}

view NewCrowd() {
  <menus.Menu>
    view label() { <Icon name={icons.dices}/>"New crowd" }
    <menus.MenuItem on.click={state.invent_crowd(25)}>"A village of 25"</menus.MenuItem>
    <menus.MenuItem on.click={state.invent_crowd(state.town_size)}>
      "A town of {state.town_size}"
    </menus.MenuItem>
    <menus.MenuItem on.click={state.invent_crowd(state.city_size)}>
      "A city of {state.city_size}"
    </menus.MenuItem>
  </menus.Menu>
}
