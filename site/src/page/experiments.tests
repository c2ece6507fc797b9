// Whole experiments, with the exact figures that a class would write down. The least change to the
// model shows here. README.md quotes the first one. Only those that point in pixels open a
// laptop's window, which is far slower to play in.
import test_tabs { BrowserTab, css, wait }
import ../helpers/driving {
  age, figure, open_laptop, open_page, point_in_window, set_dials, start_over, text_of,
}

with test_tabs

fn play(tab: BrowserTab, time: Duration) {
  tab.click("Play")
  wait(time)
}

// The plugs, the dead leaves and the percentage of the carrying power that's lost.
fn scars(tab: BrowserTab) -> List<Int> {
  [".count-plugged dd", ".count-dead dd", ".line-lost dd"].map(row => figure(tab, row))
}

test "at 65%, a tree with every link has more plugs than one with none, and far fewer dead leaves" {
  set_time_limit(10m)
  tab = open_page()
  for (tool, button, expected) in [
    ("Cut links", "Cut them all", [477, 748, 69]),
    ("Add links", "Add them all", [850, 7, 80]),
  ] {
    start_over(tab)
    tab.click(tool)
    tab.click(button)
    tab.type("Drought", "65")
    play(tab, 2m)
    expect age(tab) == 120 and scars(tab) == expected
  }
}

test "40 seconds at 100% leave one plug, and 50 cost half of the carrying power" {
  set_time_limit(10m)
  (lasting, expected) = each((40s, [1, 0, 2]), (50s, [496, 426, 51]))
  tab = open_page()
  start_over(tab)
  set_dials(tab, "720", "100")
  play(tab, lasting)
  set_dials(tab, "0", "0")
  wait(2m)
  expect scars(tab) == expected
}

test "watering along the path of a drying rub leaves a tree that runs as an untouched one does" {
  set_time_limit(5m)
  tab = open_laptop()
  start_over(tab)
  if each(false, true) {
    for (tool, dryness) in [("Dry soil", 34), ("Water soil", 15)] {
      tab.click(tool)
      point_in_window(tab, 560.0, 570.0)
      tab.pointer_down()
      point_in_window(tab, 850.0, 570.0)
      tab.pointer_up()
      wait(200ms)
      expect figure(tab, ".line-dryness dd") == dryness
    }
  }

  play(tab, 30s)
  expect text_of(tab, ".line-air dd, .line-shut dd, .line-lost dd") == "89 of 4,077|124 of 949|32%"
  expect text_of(tab, ".accounts b") == "188.5 L|157.6 L|30.9 L"
}

test "at 0:00, the lens gives the figures of the trunk's widest vessel, and then of a leaf" {
  set_time_limit(3m)
  (tab, caption) = (open_laptop(), css("figcaption > :not(div)"))
  start_over(tab)
  expect tab.texts(caption)
    == ["Vessel, 122 µm wide", "carries 38.6 mL/s", "Strain 0.70 MPa", "Limit 1.32 MPa"]
  point_in_window(tab, 643.0, 239.0)
  wait(200ms)
  expect tab.texts(caption)
    == ["Leaf, pores 74% open", "breathes 0.8 mL/s", "Strain 1.87 MPa", "Limit 2.17 MPa"]
}

test "untouched, the first tree dies at 5:14, and the second then starts over as itself" {
  set_time_limit(15m)
  tab = open_page()
  start_over(tab)
  play(tab, 5m + 43s)
  expect text_of(tab, ".story").starts_with("The tree died at 5:14, ")
  wait(2s)
  expect text_of(tab, ".line-air dd").ends_with(" of 3,892")
  wait(20s)
  start_over(tab)
  expect text_of(tab, ".line-air dd") == "0 of 3,892" and tab.is_visible("Play")
  expect text_of(tab, ".dial .number") == "15%|11:20"
  expect text_of(tab, ".accounts b") == "161.4 L|153.4 L|8.0 L"
}

test "with every link cut, some leaves die at noon even in soaked soil" {
  set_time_limit(10m)
  tab = open_page()
  start_over(tab)
  tab.click("Cut links")
  tab.click("Cut them all")
  set_dials(tab, "720", "0")
  play(tab, 2m)
  expect age(tab) == 120 and scars(tab) == [29, 114, 6]
}
