// The scoreboard of bottles. It's kept by watching what the class is shown, so it has no secret to
// give away.
import ./bottle { Contents }
import ./crowd { Amount }
import ./results
import ./show { Call, Show }

pub type Ending = on_trial | called_off | read(call: Call, contents: Contents)

// A bottle's number is its place on the scoreboard. `gap` and `as_far_ahead` are none until the
// class has seen them.
pub data Entry {
  people: Size,
  gap: Amount? = none,
  as_far_ahead: Size? = none,
  ending: Ending = :on_trial,
}

// Brings the entries up to date after a step. `label` is none unless it's being read.
pub fn follow(edit entries: List<Entry>, seen: Show, label: Contents?) {
  if entries.last()?.ending != :on_trial {
    if seen.scene == :bottle(:tossed) {
      entries.push(Entry { people: seen.selection().stage.size })
    }

    return
  }

  edit entry = entries[entries.size - 1]
  match (seen.scene, label) {
    (:bottle(:tossed), _) => {}
    (:bottle(:opened), _) => if entry.gap is none { entry.gap = results.of_trial(seen)?.advantage }
    (:bottle(:repeated), _) => if entry.as_far_ahead is none {
      entry.as_far_ahead = results.count_as_far_ahead(seen)
    }
    (:label(call), some(contents)) => entry.ending = :read(call, contents)
    else => entry.ending = :called_off
  }
}
