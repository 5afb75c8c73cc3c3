// The scoreboard of bottles. It's kept by watching what the class is shown, so it has no secret to
// give away.
import ./bottle { Contents }
import ./crowd { Amount }
import ./results
import ./scene { Call }
import ./show { Place, Show }

pub type Ending = on_trial | called_off | read(call: Call, contents: Contents)

// A bottle's number is its place on the scoreboard. `gap` and `as_far_ahead` are none until the
// class has seen them.
pub data Entry {
  people: Size,
  gap: Amount? = none,
  as_far_ahead: Size? = none,
  ending: Ending = :on_trial,
}

// All that `was` showed is still there, and once a trial has ended, nothing is added either.
pub spec fn Entry.keeps(self, was: Entry) -> Bool {
  @people == was.people
    and (was.gap is none or @gap == was.gap)
    and (was.as_far_ahead is none or @as_far_ahead == was.as_far_ahead)
    and (was.ending == :on_trial or self == was)
}

// Enters what a step has just shown the class. `label` is none unless it's being read.
pub fn follow(edit entries: List<Entry>, seen: Show, label: Contents?) {
  claim every i, entry in old entries { entries[i].keeps(entry) }
  claim entries.size
    == old entries.size
      + (if seen.scene == :bottle(:tossed) and (old entries).last()?.ending != :on_trial {
        1
      } else {
        0
      })

  claim if seen.scene is :bottle(:waiting | :tossed) and (old entries).last()?.ending == :on_trial {
    entries == old entries
  }

  claim if (old entries).last()?.ending == :on_trial { entries.last()?.ending != :called_off }
  claim if (old entries).last()?.ending == :on_trial
      and seen.scene is :label(call)
      and label is some(contents) {
    entries.last()?.ending == :read(call, contents)
  }

  claim if (old entries).last() is some(was) and was.ending == :on_trial {
    match seen.scene {
      :bottle(:opened) if was.gap is none =>
        entries.last()?.gap == results.of_trial(seen)?.advantage
      :bottle(:repeated) if was.as_far_ahead is none =>
        entries.last()?.as_far_ahead == results.count_as_far_ahead(seen)
      else => true
    }
  }

  if not has_one_on_trial(entries) {
    if seen.scene == :bottle(:tossed) {
      entries.push(Entry { people: seen.selection().stage.size })
    }

    return
  }

  edit entry = entries[entries.size - 1]
  match (seen.scene, label) {
    (:bottle(:opened), _) => if entry.gap is none { entry.gap = results.of_trial(seen)?.advantage }
    (:bottle(:repeated), _) => if entry.as_far_ahead is none {
      entry.as_far_ahead = results.count_as_far_ahead(seen)
    }
    (:label(call), some(contents)) => entry.ending = :read(call, contents)
    else => {}
  }
}

// A bottle is on trial from its toss to its call, even if Back has gone to a scene before that
// toss.
pub fn has_one_on_trial(entries: [Entry]) -> Bool { entries.last()?.ending == :on_trial }

// A change of seats, of the rule for ties or of the act calls off a bottle that's on trial, whether
// a step made the change or Back did. Returns true if it called one off.
pub fn call_off_if_restaged(edit entries: List<Entry>, was: Place, now: Place) -> Bool {
  calls_off = has_one_on_trial(entries) and now.staging() != was.staging()
  if calls_off { entries[entries.size - 1].ending = :called_off }
  calls_off
}
