import test_tabs { css }
import ../classroom { on_stage, x_of }

with test_tabs

test "a drag sweeps up each column that it reaches, until it's let go" {
  tab = classroom.open()
  tab.point_at(css(".theater"), x_of(21.0), 540.0)
  tab.pointer_down()
  expect on_stage(tab) == ["Al"]
  tab.point_at(css(".theater"), x_of(15.0), 540.0)
  expect on_stage(tab) == ["Al", "Bo", "Cy", "Di", "Ed"]
  tab.point_at(css(".theater"), x_of(16.0), 540.0)
  tab.pointer_up()
  tab.point_at(css(".theater"), x_of(5.0), 400.0)
  expect on_stage(tab) == ["Al", "Bo"]
}

test "carrying someone up to the stage doesn't bring those passed on the way" {
  tab = classroom.open(worst: "Score low")
  tab.point_at(css(".theater"), x_of(5.0), 540.0)
  tab.pointer_down()
  tab.point_at(css(".theater"), x_of(10.0), 300.0)
  tab.point_at(css(".theater"), x_of(16.0), 150.0)
  tab.pointer_up()
  expect on_stage(tab) == ["Gus", "Hal"]
}

test "a finger hooks nobody until it's lifted, since it may be scrolling" {
  tab = classroom.open()
  tab.finger_down(css(".theater"), x_of(18.0), 540.0)
  expect on_stage(tab).is_empty()
  tab.finger_up()
  expect on_stage(tab) == ["Al", "Bo"]
}

test "the number line gives away nothing of a sealed round" {
  tab = classroom.open("1,9\n2,900\n3,0.5")
  expect tab.texts(css(".number-line text")) == ["1", "2", "3"]
}
