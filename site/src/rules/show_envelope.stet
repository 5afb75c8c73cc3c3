// Keeping the second round from the page while it's sealed.
part of show

// Whether the second round is hidden from the class.
pub fn Show.is_sealed(self) -> Bool {
  @scene is :hook | :cure(false) or @phase() is some(:waiting | :tossed)
}

pub fn Show.rounds_seen(self) -> List<Round> {
  if @is_sealed() { [@first()] } else { [@first(), @second()] }
}

// The show as the page is given it. A sealed round is replaced by a copy of the first, so that
// nothing that's worked out from both rounds, such as the number of decimal places, can give it
// away.
pub fn Show.as_seen(self) -> Show {
  if not @is_sealed() { return self }
  people = @crowd.people.map(it => Person { ..it, later: it.earlier })
  Show { ..self, crowd: Crowd { ..@crowd, people } }
}

// The scenes before the cure is awarded, and before a trial's envelope is opened.
spec fn is_before_the_reveal(scene: Scene) -> Bool {
  match scene {
    :hook => true
    :cure(is_awarded) => not is_awarded
    :backward(_) | :trick | :label(_) => false
    :trial(phase) | :bottle(phase) => phase is not (:opened | :repeated)
  }
}

// Put any other scores in a sealed envelope, and the page is given the very same show.
pub proof fn a_sealed_round_is_unseen(show: Show, people: List<Person>) {
  require is_before_the_reveal(show.scene), people.size == show.crowd.people.size
  require every id, person in people {
    identical(person, Person { ..show.crowd.people[id], later: person.later })
  }

  claim identical(Show { ..show, crowd: Crowd { ..show.crowd, people } }.as_seen(), show.as_seen())
}

// Nothing else is hidden, and the stage and the groups that the class sees are the real ones.
pub proof fn the_rest_is_seen_truly(show: Show) {
  spec seen = show.as_seen()
  claim if not is_before_the_reveal(show.scene) { identical(seen, show) }
  claim seen.crowd.people.size == show.crowd.people.size
  claim identical(seen, Show { ..show, crowd: Crowd { ..show.crowd, people: seen.crowd.people } })
  claim every id, person in seen.crowd.people {
    identical(person, Person { ..show.crowd.people[id], later: person.later })
  }

  claim seen.selection() == show.selection() and seen.groups() == show.groups()

  outcomes_play_no_part(seen, show, 0)
}
