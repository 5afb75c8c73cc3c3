// The names on the placards, which have little room.

const max_length = 7

// Returns a placard for each of the people on the stage.
pub fn shorten(names: [Text]) -> List<Text> {
  claim result.size == names.size

  // People with different names never get the same placard.
  claim every i, a in names {
    every j, b in names { a == b or result[i] != result[j] }
  }

  // A placard has the whole name, or a start of it that isn't blank and doesn't end in a comma.
  claim every i, placard in result {
    placard == names[i]
      or (names[i].starts_with(placard) and not placard.is_empty() and not placard.ends_with(","))
  }

  names.map(it => short_name(it))
}

fn short_name(name: Str) -> Text {
  if name.char_count() <= max_length { name } else { name.cut(' ').0 }
}
