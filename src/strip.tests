import ./samples { spaced_panels, uneven_panels }

test "a screen is scaled to the artwork's width" {
  expect Screen { top: 100, width: 400, height: 700 }.view(800) == View { top: 200, bottom: 1600 }
  expect Screen { top: 100, width: 1600, height: 900 }.view(800) == View { top: 50, bottom: 500 }
  expect Screen { top: -50, width: 800, height: 900 }.view(800) == View { top: -50, bottom: 850 }
}

test "a panel that only touches the screen's edge isn't visible" {
  view = View { top: 1000, bottom: 2000 }
  expect not view.shows(Panel { top: 0, bottom: 1000 })
  expect not view.shows(Panel { top: 2000, bottom: 3000 })
  expect view.visible_height(Panel { top: 1999, bottom: 3000 }) == 1
}

test "a panel can be read once half of it shows, or it fills half of the screen" {
  view = View { top: 0, bottom: 1000 }
  expect view.shows_enough_of(Panel { top: 900, bottom: 1100 })
  expect not view.shows_enough_of(Panel { top: 900, bottom: 1101 })
  expect view.shows_enough_of(Panel { top: 500, bottom: 9000 })
  expect not view.shows_enough_of(Panel { top: 501, bottom: 9000 })
}

test "panels may touch, but not overlap or come out of order" {
  first = Panel { top: 0, bottom: 10 }
  expect are_in_order([first, Panel { top: 10, bottom: 20 }])
  expect not are_in_order([first, Panel { top: 9, bottom: 20 }])
  expect not are_in_order([Panel { top: 10, bottom: 20 }, first])
}

test "any screen has a view of any strip" (screen: Screen, strip_width: Pixels) {
  view = screen.view(strip_width)
  expect view.top <= view.bottom
}

fn lengths(strip: Strip) -> List<Int> {
  List.filled_by(strip.panels.size, i => Int(strip.length_of(i)))
}

test "a panel's length has half of each gutter beside it, rounded down, and up to the width" {
  expect lengths(spaced_panels()) == [1000, 2000, 1000, 1000, 1800, 2000, 1200, 1000]
}

test "the space above the first panel isn't a gutter" {
  expect lengths(uneven_panels()) == [1, 364, 3085, 250, 800, 1350]
}
