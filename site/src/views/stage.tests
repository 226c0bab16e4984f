// How much of the screen the tray takes, which stage.css decides.
import test_tabs { BrowserTab, css, wait }
import ../steps { open_shop, ours, print, rows, says, tray }

with test_tabs

// Drags a finger from one point of the screen to another, whatever is there.
fn swipe(tab: BrowserTab, from: (F64, F64), to: (F64, F64)) {
  page = css("main")
  box = tab.bounding_box(page)
  tab.finger_down(page, from.0 - box.x, from.1 - box.y)
  now = tab.bounding_box(page)
  tab.finger_move(page, to.0 - now.x, to.1 - now.y)
  tab.finger_up()
  wait(200ms)
}

// Scrolls until as much of the tray shows as can.
fn center_tray(tab: BrowserTab, height: Int) {
  box = tab.bounding_box(tray)
  tab.scroll_by(css("h1"), 0.0, box.y + (box.height - F64(height)) / 2.0)
  wait(200ms)
}

fn is_on_screen(tab: BrowserTab, target: Str, height: Int) -> Bool {
  box = tab.bounding_box(target)
  box.y >= 0.0 and box.y + box.height <= F64(height)
}

test "on a phone held sideways, a finger scrolls past the tray to the press, and still pours" {
  set_time_limit(5m)
  (width, height) = each((667, 375), (640, 360), (568, 320), (844, 390))
  tab = open_shop(screen: (width, height), has_touch: true)
  center_tray(tab, height)
  expect tab.bounding_box(tray).x >= 44.0

  for _ in 0..10 {
    if is_on_screen(tab, "Press paper", height) { break }
    swipe(tab, (43.0, 250.0), (43.0, 130.0))
  }

  expect is_on_screen(tab, "Press paper", height) and says(tab, "Your invitation is set")
  expect print(tab).join(" / ") == ours

  center_tray(tab, height)
  box = tab.bounding_box(tray)
  y = box.y + rows[1] * box.height / 512.0
  swipe(tab, (box.x + 30.0, y), (box.x + box.width - 30.0, y))
  expect tab.bounding_box(tray) == box and says(tab, "The lead is molten.")
  swipe(tab, (box.x + 200.0, y + 100.0), (box.x + 200.0, y))
  expect tab.bounding_box(tray) == box
}

// A browser gives the tray a touch that misses it by less than this.
const near_miss = 10.0

// There's least room above and below the tray when it's in the middle of the screen.
test "on any touch screen, however it's scrolled, a finger has room to scroll from" {
  set_time_limit(5m)
  tab = open_shop(screen: (320, 320), has_touch: true)
  for width in [320, 360, 400, 480, 568, 640, 703, 704, 844, 1023, 1024, 1366] {
    for height in [320, 340, 375, 420, 480, 520, 560, 600, 700, 1024] {
      tab.resize(width, height)
      box = tab.bounding_box(tray)
      beside = max(box.x, F64(width) - box.x - box.width)
      expect max(beside, (F64(height) - box.height) / 2.0) >= 44.0 + near_miss
    }
  }
}

test "the tray spans an upright phone, and a narrow window that has no touch screen" {
  (width, height, is_touch) = each((320, 480, true), (390, 844, true), (667, 375, false))
  tab = open_shop(screen: (width, height), has_touch: is_touch)
  expect tab.bounding_box(tray).width == tab.bounding_box(css(".bench")).width
}
