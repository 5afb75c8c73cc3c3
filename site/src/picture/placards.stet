// The names on the placards, which have little room.

const max_length = 7

// Returns a placard for each of the people on the stage.
pub fn shorten(names: [Text]) -> List<Text> {
  claim result.size == names.size

  // People with different names never get the same placard.
  claim every i, a in names {
    every j, b in names { a == b or result[i] != result[j] }
  }

  // A placard has the whole name, or a start of it that isn't blank and doesn't end in a comma.
  claim every i, placard in result { placard == names[i] or is_cut_from(placard, names[i]) }

  both = names.map(it => (it, short_name(it)))
  both.map(((name, short)) => {
    is_shared =
      both.any(((other, other_short)) => other != name and (short == other_short or short == other))
    if is_shared { name } else { short }
  })
}

spec fn is_cut_from(short: Str, name: Str) -> Bool {
  name.starts_with(short) and not short.is_empty() and not short.ends_with(",")
}

fn short_name(name: Str) -> Text {
  claim result == name or is_cut_from(result, name)

  if name.char_count() <= max_length { return name }
  var word = name.cut(' ').0
  while word.strip_suffix(",") is some(rest) { word = rest }
  if word.is_empty() { name } else { word }
}
