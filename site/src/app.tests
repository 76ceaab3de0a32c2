import test_tabs { open_tab }

with test_tabs

test "nothing that she presses breaks the page" {
  set_time_limit(180s)
  open_tab("/").run_random_steps(120)
}
