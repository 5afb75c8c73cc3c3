import test_tabs { BrowserTab, css }
import ../classroom { click_all, on_stage, x_of }

with test_tabs

test "a drag sweeps up each column that it reaches, until it's let go" {
  tab = classroom.open()
  tab.point_at(css(".theater"), x_of(21.0), 540.0)
  tab.pointer_down()
  expect on_stage(tab) == ["Al"]
  tab.point_at(css(".theater"), x_of(15.0), 540.0)
  expect on_stage(tab) == ["Al", "Bo", "Cy", "Di", "Ed"]
  tab.point_at(css(".theater"), x_of(16.0), 540.0)
  tab.pointer_up()
  tab.point_at(css(".theater"), x_of(5.0), 400.0)
  expect on_stage(tab) == ["Al", "Bo"]
}

test "carrying someone up to the stage doesn't bring those passed on the way" {
  tab = classroom.open(worst: "Score low")
  tab.point_at(css(".theater"), x_of(5.0), 540.0)
  tab.pointer_down()
  tab.point_at(css(".theater"), x_of(10.0), 300.0)
  tab.point_at(css(".theater"), x_of(16.0), 150.0)
  tab.pointer_up()
  expect on_stage(tab) == ["Gus", "Hal"]
}

test "a finger hooks nobody until it's lifted, since it may be scrolling" {
  tab = classroom.open()
  tab.finger_down(css(".theater"), x_of(18.0), 540.0)
  expect on_stage(tab).is_empty()
  tab.finger_up()
  expect on_stage(tab) == ["Al", "Bo"]
}

test "a stray click on the crowd doesn't upset a trial" {
  tab = classroom.open()
  tab.click("V A fair test")
  tab.click("Toss the coins")
  tab.point_at(css(".theater"), x_of(7.0), 540.0)
  tab.pointer_down()
  tab.pointer_up()
  expect on_stage(tab) == ["Al", "Bo"] and tab.is_visible("Open the envelope")
}

test "the number line gives away nothing of a sealed round" {
  tab = classroom.open("1,9\n2,900\n3,0.5")
  expect tab.texts(css(".number-line text")) == ["1", "2", "3"]
}

// The middle of an element, in the theater's own coordinates.
fn middle(tab: BrowserTab, target: Str) -> (F64, F64) {
  (frame, box) = (tab.bounding_box(css(".ground")), tab.bounding_box(target))
  zoom = 960.0 / frame.width
  ((box.x + box.width / 2.0 - frame.x) * zoom, (box.y + box.height / 2.0 - frame.y) * zoom)
}

fn still_picture(act: Str) -> BrowserTab {
  tab = classroom.open()
  tab.set_reduced_motion(true)
  tab.click(act)
  tab
}

test "a person stands at their score in each round, and the rounds swap when time is reversed" {
  tab = still_picture("III Backward")
  (in_may, in_june) = (css(".round-earlier [data-tip^=Hal]"), css(".round-later [data-tip^=Hal]"))
  for is_forward in [true, false] {
    (may, june) = (middle(tab, in_may), middle(tab, in_june))
    expect (may.0 - x_of(4.0)).abs() < 2.0 and (june.0 - x_of(11.0)).abs() < 2.0
    expect (may.1 < june.1) == is_forward
    if is_forward { tab.click("Reverse time") }
  }
}

test "the rope runs from the stage's first average to its second" {
  path = still_picture("III Backward").attribute(css(".average .rope"), "d") else ""
  numbers = path.replace("M", "").replace("L", " ").words().list().filter_map(it => it.to_float())
  expect (numbers[0] - x_of(19.5)).abs() < 0.01 and (numbers[2] - x_of(15.5)).abs() < 0.01
}

test "each group stands under its own sign, and each coin and flag at its own number" {
  tab = still_picture("V A fair test")
  tab.click("Toss the coins")
  sign = middle(tab, css(".sign", text: "Given nothing"))
  expect (middle(tab, css(".on-stage:not(:has(.prop))")).0 - sign.0).abs() < 2.0

  tab.click("Open the envelope")
  gap = if tab.is_visible("The cure is 10 ahead.") { "10" } else { "-10" }
  tab.click("Run 200 trials")
  own_tick = middle(tab, css(".number-line text", text: gap))
  expect (middle(tab, css(".coin.own")).0 - own_tick.0).abs() < 21.0
  boast_tick = middle(tab, css(".number-line text", text: "4"))
  flag = tab.attribute(css(".flag.role-patient path"), "d") else ""
  expect flag.cut(' ').0[1..].to_float() is some(x) and (x - boast_tick.0).abs() < 2.0
}

test "a rope stays in the picture when its average is rounded past every score" {
  tab = classroom.open("3,3.05\n3,3.06")
  tab.click("III Backward")
  expect tab.texts(css(".average text")) == ["avg 3", "avg 3.1"]
  expect tab.attribute(css(".average .rope"), "d") is some(path) and path.ends_with("L944 506")
}

const plants = """
  Plant,Week 1,Week 2
  Plant 10,1,2
  Plant 11,1,1
  Plant 12,9,8
  Plant 13,8,9
  Plant 14,20,19
  """

test "people who share a first word get their whole names on their placards" {
  tab = classroom.open(plants, worst: "Score low")
  tab.click("IV The trick")
  expect on_stage(tab) == ["Plant 10", "Plant 11"]
}

test "a shortened name loses its comma, and is lengthened only when a namesake comes up" {
  tab = classroom.open("Lee, Alan\t9\t1\nMaria Lopez\t8\t1\nLee, Beth\t7\t1")
  tab.type("Seats on stage", "2")
  expect on_stage(tab) == ["Lee", "Maria"]
  tab.type("Seats on stage", "3")
  expect on_stage(tab) == ["Lee, Alan", "Maria", "Lee, Beth"]
}

// Both titles, and each average, are inside the theater and clear of one another. A rope may cross
// a title, but only behind it.
fn expect_readable_labels(tab: BrowserTab) {
  frame = tab.bounding_box(css(".ground"))
  boxes = tab.bounding_boxes(css(".round-title, .average rect"))
  expect boxes.size == 6
  for i, box in boxes {
    expect box.x > frame.x - 1.0 and box.x + box.width < frame.x + frame.width + 1.0
    expect not boxes[..i].any(it => it.overlaps(box))
  }

  expect tab.count(css(".round-title:has(~ * .rope, ~ * .thread)")) == 0
}

test "an average at the far left leaves the rounds' titles readable" {
  tab = classroom.open(plants, worst: "Score low")
  tab.set_reduced_motion(true)
  tab.click("IV The trick")
  expect tab.texts(css(".round-title")) == ["Week 1", "Week 2"]
  expect tab.texts(css(".average.role-patient text")) == ["avg 1", "avg 1.5"]
  expect_readable_labels(tab)
}

test "wherever the averages fall, on either size of screen, they and the titles can all be read" {
  set_time_limit(120s)
  (first, second) = each((0, 0), (0, 30), (15, 4), (30, 30))
  tab = classroom.open(
    "Name,Before the long holiday,After the long holiday\nAl,{first},{second}\nBo,{first},{second}.125\nCy,{if first == 30 { 0 } else { 30 }},0.001\nDi,15.125,30",
    worst: if first == 30 { "Score high" } else { "Score low" },
  )
  tab.set_reduced_motion(true)
  for width in [1280, 360] {
    tab.resize(width, 740)
    tab.click("IV The trick")
    expect_readable_labels(tab)
    click_all(tab, ["V A fair test", "Toss the coins", "Open the envelope"])
    expect_readable_labels(tab)
  }
}
