// Nothing that's been drawn is lost, whatever the hand is doing when the person leaves.
import test_tabs { BrowserTab, css, open_tab, wait }
import ./helpers { at, level_line }
import ./page_helpers { draw, meters_left, open_with, point_at, saved_line }
import ./saved { Saved }
import ./svg_path

with test_tabs

type Doing = holding_the_pointer | drawing_by_keys | pen_catching_up | pushing
type Leaving = reload | close | hide

// Returns how much ink will be left once the pen has caught up, to within a centimeter or two.
fn get_under_way(tab: BrowserTab, doing: Doing) -> F64 {
  tab.click(if doing is :pushing { "Freehand" } else { "Bare" })
  if doing is :pushing { draw(tab, [(1000.0, 3000.0)], pause: 1s) }
  before = meters_left(tab)
  match doing {
    :holding_the_pointer | :pen_catching_up => {
      point_at(tab, 5000.0, 3000.0)
      tab.pointer_down()
      if doing is :pen_catching_up { tab.pointer_up() } else { wait(300ms) }
      before - 0.4
    }
    :drawing_by_keys => {
      tab.press_in(css("#sheet"), "space")
      for _ in 0..10 { tab.press("shift+right") }
      wait(300ms)
      before - 0.4
    }
    :pushing => {
      tab.click("Push slack")
      point_at(tab, 1000.0, 3000.0)
      tab.pointer_down()
      tab.pointer_up()
      wait(150ms)
      expect meters_left(tab) > before + 0.05
      meters_left(tab)
    }
  }
}

fn open_with_a_stub() -> BrowserTab {
  open_with(Saved { seed: 1, company: :cousins, line: svg_path.of(level_line(800, 1000, 3000)) })
}

test "a gesture that's under way is there when the page is next opened" {
  set_time_limit(4m)
  tab = open_with_a_stub()
  left = get_under_way(tab, each(Doing.all))
  match each(Leaving.all) {
    :reload => tab.reload()
    :close => tab.close()
    :hide => tab.hide()
  }

  expect meters_left(open_tab("/")).is_near(left, 0.025)
}

// A page that crashes gets no warning.
test "a long stroke is saved every few seconds, and is still one step to undo" {
  set_time_limit(2m)
  tab = open_with_a_stub()
  tab.set_frame_rate(20)
  before = saved_line(tab)
  tab.click("Bare")
  tab.press_in(css("#sheet"), "space")
  for step in 1..=3 {
    tab.press("shift+right")
    wait(3s)
    expect saved_line(tab).last() == at(1000 + 400 * step, 3000)
  }

  tab.click("Undo")
  expect saved_line(tab) == before and tab.is_disabled("Undo")
}
