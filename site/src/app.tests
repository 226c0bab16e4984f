import test_tabs { css }
import ./steps { open_shop }

with test_tabs

test "the page fits a phone, a tablet and a laptop" {
  tab = open_shop()
  for width in [340, 390, 720, 800, 1030, 1280] {
    tab.resize(width, 800)
    expect not tab.overflows_horizontally(css("html"))
  }
}

test "nothing that someone does at random breaks the page" {
  set_time_limit(5m)
  open_shop().run_random_steps(40)
}
