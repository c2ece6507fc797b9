// How a tree dies or grows old, and when it makes way for the next.
import test_tabs { BrowserTab, wait }
import ../helpers/driving {
  age, drag_across_trunk, figure, is_asking, is_dead, open_page, set_dials, text_of, tree_number,
}

with test_tabs

fn wait_for_death(tab: BrowserTab) {
  while not is_dead(tab) {
    expect age(tab) < 400
    wait(200ms)
  }
}

test "a dead tree that someone has worked on stays until a yes, which plants just one" {
  set_time_limit(10m)
  tab = open_page()
  tab.type("Sun", "0")
  tab.type("Drought", "50")
  wait(60s)
  tab.click("Nick")
  drag_across_trunk(tab)
  wait(91s)
  expect is_dead(tab)
  tab.click("Seasons")
  wait(2m)
  tab.press("n")
  expect tab.is_visible("Replace this tree?") and tree_number(tab) == 1
  tab.click("Replace it")
  expect tree_number(tab) == 2 and not is_dead(tab)
  expect [".count-plugged dd", ".count-dead dd", ".line-lost dd"].map(row => figure(tab, row))
    == [0, 0, 0]
}

test "a tree that the dials have killed stays until Seasons is ticked, even during a pause" {
  set_time_limit(10m)
  does_pause = each(false, true)
  tab = open_page()
  tab.type("Sun", "720")
  tab.type("Drought", "100")
  wait(94s)
  expect not is_dead(tab)
  wait(21s)
  expect is_dead(tab)
  wait(65s)
  if does_pause { tab.click("Pause") }
  expect tree_number(tab) == 1
  tab.click("Seasons")
  expect tree_number(tab) == 2 and tree_number(tab) == 2
}

test "left alone, the first tree is scarred, dies, and makes way after 30 seconds of play" {
  set_time_limit(15m)
  tab = open_page()
  wait(3m)
  expect not is_dead(tab)
    and figure(tab, ".count-plugged dd") > 0
    and figure(tab, ".count-dead dd") > 0
  wait(119s)
  wait_for_death(tab)
  expect 300 <= age(tab) <= 340

  tab.click("Pause")
  wait(40s)
  tab.click("Play")
  wait(29s)
  expect is_dead(tab) and tree_number(tab) == 1
  wait(1600ms)
  expect tree_number(tab) == 2 and not is_asking(tab)
  expect text_of(tab, ".chart .times > *") == "0:00|Time since planting|1:00"
}

// Holds a drought at noon for the first two minutes, and then a wet night until the tree's this
// old.
fn scar(tab: BrowserTab, drought: Str, until: Duration) {
  set_dials(tab, "720", drought)
  wait(2m)
  set_dials(tab, "0", "0")
  wait(until - 2m)
}

test "a tree that's more than half dead makes way at 15 minutes" {
  set_time_limit(15m)
  tab = open_page()
  scar(tab, "75", 14m + 50s)
  expect not is_dead(tab) and 650 <= figure(tab, ".count-dead dd") <= 800
  tab.click("Seasons")
  wait(9s)
  expect tree_number(tab) == 1 and age(tab) == 14 * 60 + 59
  wait(1s)
  expect tree_number(tab) == 2 and not is_asking(tab)
}

test "an old tree that's more than half dead stays until Seasons is ticked" {
  set_time_limit(15m)
  tab = open_page()
  scar(tab, "75", 16m)
  expect tree_number(tab) == 1 and age(tab) == 16 * 60
  tab.click("Seasons")
  expect tree_number(tab) == 2 and tree_number(tab) == 2
}

test "an old tree that has plugs, but most of its leaves, stays" {
  set_time_limit(15m)
  tab = open_page()
  scar(tab, "55", 15m + 10s)
  expect figure(tab, ".count-plugged dd") > 0 and figure(tab, ".count-dead dd") * 2 < 949
  tab.click("Seasons")
  wait(10s)
  expect tree_number(tab) == 1
}
