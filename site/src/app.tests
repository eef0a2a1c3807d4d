import test_tabs { wait }
import ./helpers { open_game }

with test_tabs

test "nothing that's pressed at random breaks the page" {
  set_time_limit(120s)
  open_game().run_random_steps(60)
}

test "nothing that's pressed at random breaks the pond" {
  set_time_limit(120s)
  open_game("/?practice=12").run_random_steps(60)
}

test "nothing that's pressed at random breaks a foggy round" {
  set_time_limit(120s)
  tab = open_game("/?practice=999999&fog=1")
  wait(9s)
  tab.run_random_steps(40)
}
