test "a name is cut to its first word, unless that's shared or is only commas" {
  expect shorten(["Al Lee", "Maria Lopez", "Ray,, Bo Jo", ", Alexander"])
    == ["Al Lee", "Maria", "Ray", ", Alexander"]
  expect shorten(["Maria", "Maria Lopez", "Maria, Jo"]) == ["Maria", "Maria Lopez", "Maria, Jo"]
  expect shorten(["Maria Lopez", "Maria Lopez"]) == ["Maria", "Maria"]
}
