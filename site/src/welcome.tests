import test_tabs { open_tab }
import ./helpers { example, example_line }
import ./page_helpers { draw }
import ./svg_path
import ./thread { Thread }

test "the example is one uncrossed line, as the page says" {
  thread = Thread.of(example_line(), 1_000_000) else panic("the example crosses itself")
  expect thread.ink > 100_000 and svg_path.picture(thread.points) == example
}

test "the welcome is shown until there's a drawing to come back to" with test_tabs {
  set_time_limit(2m)
  tab = open_tab("/")
  tab.click("Meet your sitter")
  draw(tab, [(3000.0, 1000.0)])
  tab.reload()
  expect tab.is_visible("Step back") and not tab.is_visible("Meet your sitter")
}
