import test_tabs { BrowserTab, css, open_tab, wait }
import ../reading { drawn_levels, make_moves }

with test_tabs

type Device = mouse | finger

// A climbing game, paused with its third fruit at the top fork.
fn paused(is_practice: Bool = false) -> BrowserTab {
  tab = open_tab("/")
  tab.set_frame_rate(10)
  tab.click(css("#climbing"))
  if is_practice { tab.click("Practice with no clock") }
  tab.click("Start")
  make_moves(tab, ". .. .")
  tab.press("p")
  tab
}

// Presses one point of the window twice, whatever has come to be there by the second time.
fn press_twice(tab: BrowserTab, device: Device, x: F64, y: F64) {
  for _ in 0..2 {
    page = tab.bounding_box(css(".app"))
    if device == :mouse {
      tab.point_at(css(".app"), x - page.x, y - page.y)
      tab.pointer_down()
      tab.pointer_up()
    } else {
      tab.finger_down(css(".app"), x - page.x, y - page.y)
      tab.finger_up()
    }

    wait(150ms)
  }
}

test "a double click or tap on Resume resumes the game, and rotates nothing" {
  set_time_limit(120s)
  tab = paused()
  resume = tab.bounding_box("Resume")
  press_twice(tab, each(Device.all), resume.x + 20.0, resume.y + 20.0)
  expect not tab.is_visible("Paused") and drawn_levels(tab) == [1, 2]
}
