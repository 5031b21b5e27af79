import test_tabs { css, open_tab, role }
import ./helpers { enter, names, open_small_claim, row, summary }
import ./rules/fixtures { omega, seiko }
import ./sample

with test_tabs

test "the page opens on a sample of forty items" {
  expect sample.burglary().outline.items().size == 40
  expect summary(open_tab("/")).starts_with("$43,509.66 −$8,624.99 ")
}

test "every screen fits a phone" {
  tab = open_tab("/")
  tab.resize(360, 740)
  for screen in Screen.all {
    tab.click(role(:tab, screen.title))
    expect not tab.overflows_horizontally(css("html"))
  }
}

test "two tabs keep each other's changes, and Undo in one doesn't erase the other's" {
  first = open_small_claim()
  second = open_tab("/")
  first.click(row(omega))
  second.click(row(seiko))
  second.type("Name", "Casio")
  enter(first, "Name", "Rolex")
  second.press("enter")
  expect names(first).contains("Rolex, Casio") and names(second) == names(first)
  expect first.is_disabled("Undo")
}

test "the page says so if what was saved can't be read" {
  tab = open_small_claim()
  expect not tab.is_visible(css("main > .alert"))
  tab.store(:local, "claim", "damaged")
  tab.reload()
  expect tab.is_visible(css("main > .alert"))
}

test "clicking and typing at random breaks nothing" {
  set_time_limit(120s)
  open_small_claim().run_random_steps(150)
}
