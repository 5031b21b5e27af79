import test_tabs { open_tab }
import ./helpers { summary }
import ./sample

with test_tabs

test "the page opens on a sample of forty items" {
  expect sample.burglary().outline.items().size == 40
  expect summary(open_tab("/")).starts_with("$43,509.66 −$8,624.99 ")
}
