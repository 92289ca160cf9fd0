import test_tabs { css, open_tab, wait }
import ./helpers { example, example_line }
import ./page_helpers { draw, open_studio, step_back_to_her_choice }
import ./svg_path
import ./thread { Thread }

test "the example is one uncrossed line, as the page says" {
  thread = Thread.of(example_line(), 1_000_000) else panic("the example crosses itself")
  expect thread.ink > 100_000 and svg_path.picture(thread.points) == example
}

test "the welcome is shown until there's a drawing to come back to" with test_tabs {
  set_time_limit(2m)
  tab = open_tab("/")
  tab.click("Meet your sitter")
  draw(tab, [(3000.0, 1000.0)])
  tab.reload()
  expect tab.is_visible("Step back") and not tab.is_visible("Meet your sitter")
}

test "the README's example comes out as it says" with test_tabs {
  set_time_limit(2m)
  tab = open_studio()
  tab.click("Bare")
  for _ in 0..10 {
    if not tab.is_focused(css("#sheet")) { tab.press("shift+tab") }
  }

  for (key, count) in [
    ("shift+left", 4), ("shift+down", 3), ("space", 1),
    ("shift+up", 9), ("shift+right", 8), ("shift+down", 9), ("space", 1),
  ] {
    for _ in 0..count { tab.press(key) }
  }

  wait(300ms)
  step_back_to_her_choice(tab)
  expect tab.texts(css(".drawing span")) == ["One line, 1.03 m"]
}
