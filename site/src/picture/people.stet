// The crowd as it stood in one round, with those who were hooked from it up on the stage.
import ../rules/crowd { Person, Round }
import ../rules/show { Show }
import ./axis { Axis }
import ./figure { Figure, Placed }
import ./plan { Actor }
import ./props { Prop }

// With more than this, the hiccups would hide the people.
const max_hiccupers = 50

// `on.point` has the person that the pointer has come to, or none when it leaves.
pub view People(show: Show, round: Round, axis: Axis, on.point: Size?) {
  live actors = plan.actors(show, round, axis)

  <g class="round-{round.name}">
    for actor in @actors {
      if actor.seat is not none {
        <Placed class="gap" spot={actor.home}><figure.Outline role={actor.role}/></Placed>
      }
    }
    for actor in @actors {
      <Performer
        show={show}
        actor={actor}
        on.pointerenter={on.point(actor.id)}
        on.pointerleave={on.point(none)}
      />
    }
    if show.crowd.is_invented() and show.is_sealed() {
      for actor in @actors[..min(@actors.size, max_hiccupers)] {
        <Placed spot={actor.spot()}><figure.Hic id={actor.id}/></Placed>
      }
    }
  </g>
}

// Just the people on the stage, for when the floor is needed for something else.
pub view Patients(show: Show, axis: Axis) {
  for actor in plan.actors(show, show.first(), axis) {
    if actor.seat is not none { <Performer show={show} actor={actor}/> }
  }
}

view Performer(show: Show, actor: Actor, ...Placed) {
  person = show.crowd.people.get(actor.id) else return
  <Placed
    class="person"
    class.on-stage={actor.seat is not none}
    spot={actor.spot()}
    data-tip={describe(show, person)}
    ...
  >
    <Figure
      id={actor.id}
      role={actor.role}
      mood={actor.mood}
      is_faded={actor.role == :onlooker and not show.is_sealed()}
    />
    if actor.seat is some(seat) {
      <Placard show={show} person={person} name={seat.name}/>
      if actor.role == :patient and show.is_cure_given() {
        <g class="award">
          if show.act() == :bottle { <props.Flask/> } else { <Prop cure={show.cure}/> }
        </g>
      }
    }
  </Placed>
}

view Placard(show: Show, person: Person, name: Str) {
  live text = show.rounds_seen().map(it => crowd.plain(person.score(it))).join("→")

  <g class="placard">
    <path class="bench" d="M-25 0.5H25V13H-25Z"/>
    <rect x="-22" y="-21" width="44" height="15" rx="2"/>
    <text class="score" y="-13.5" font-size={size_to_fit(@text, 11.0)}>{@text}</text>
    <text class="name" y="7" font-size={size_to_fit(name, 9.0)}>{name}</text>
  </g>
}

fn size_to_fit(text: Str, largest: F64) -> F64 {
  min(largest, 56.0 / F64(max(text.char_count(), 1)))
}

fn describe(show: Show, person: Person) -> Text {
  scores =
    show.rounds_seen().map(it => "{show.crowd.round_name(it)} {crowd.plain(person.score(it))}")
  "{person.name}: {scores.join(", ")}"
}
