import test_tabs { css, open_tab, role }
import ./helpers { summary }
import ./sample

with test_tabs

test "the page opens on a sample of forty items" {
  expect sample.burglary().outline.items().size == 40
  expect summary(open_tab("/")).starts_with("$43,509.66 −$8,624.99 ")
}

test "every screen fits a phone" {
  tab = open_tab("/")
  tab.resize(360, 740)
  for screen in Screen.all {
    tab.click(role(:tab, screen.title))
    expect not tab.overflows_horizontally(css("html"))
  }
}
