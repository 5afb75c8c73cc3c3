// The remedies on offer. A cure has a name and a boast, and no number that could reach a score.

pub table Cure | label: Str | title: Str            | boast: Str {
  sock         | "Sock"     | "the Lucky Sock"      | "Worn by a sea captain, and never once washed."
  pickle       | "Pickle"   | "the Electric Pickle" | "Brined in a thunderstorm. Apply to the head."
  duck         | "Duck"     | "the Stern Duck"      | "No hiccup dares to show itself in her presence."
  teapot       | "Teapot"   | "the Magnetic Teapot" | "Draws the vapors up and out through the spout."
}
