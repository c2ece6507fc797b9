import shading { vec2 }
import test_tabs { BrowserTab, becomes_true, css, wait }
import ../helpers/counting { air_filled, breath_in_ml_a_second, count_shut, dryness_at_roots }
import ../helpers/driving { drag, drag_across_trunk, open_page, text_of }
import ../helpers/growing { grow }
import ../power
import ../world { World }

test liters {
  0      => "0.0 L"
  9      => "0.9 L"
  1642   => "164.2 L"
  12_340 => "1,234.0 L"
}

// By 45 seconds no two figures are alike, so one can't pass for another.
test "each figure and each account is the tree's own" with test_tabs {
  set_time_limit(5m)
  tab = open_page()
  wait(45s)
  var twin = World.new(1)
  grow(edit twin, 45)
  expect Set.of([0, air_filled(twin).size, count_shut(twin), breath_in_ml_a_second(twin)]).size == 4

  expect text_of(tab, ".line-dryness > *")
    == "Dryness at the roots|{(dryness_at_roots(twin) * 100.0).to_fixed(0)}%"
  expect text_of(tab, ".line-air > *")
    == "Vessels with air|{air_filled(twin).size.with_commas()} of 4,077"
  expect text_of(tab, ".line-shut > *")
    == "Leaves shut by strain or fallen|{count_shut(twin)} of 949"
  expect text_of(tab, ".line-breath > *") == "Breathing out|{breath_in_ml_a_second(twin)} mL/s"
  expect text_of(tab, ".line-lost > *")
    == "Carrying power lost|{(power.measure(twin) * 100.0).to_fixed(0)}%"

  (taken, breathed) = (twin.tree.taken / 100_000_000, twin.tree.breathed / 100_000_000)
  expect tab.texts(css(".accounts small")) == ["from the soil", "in the tree", "breathed out"]
  expect tab.texts(css(".accounts b"))
    == [taken, taken - breathed, breathed].map(tenths => "{(F64(tenths) / 10.0).to_fixed(1)} L")
}

// The figure after the next frame.
fn power_lost(tab: BrowserTab) -> Text {
  wait(200ms)
  text_of(tab, ".line-lost dd")
}

test "during a pause, the carrying power follows each tool at once, and neither dial"
    with test_tabs {
  set_time_limit(3m)
  tab = open_page()
  tab.click("Pause")
  expect power_lost(tab) == "0%"
  accounts = text_of(tab, ".accounts b")
  tab.click("Nick")
  drag(tab, vec2(-15, -10), vec2(0, -10))
  expect power_lost(tab) == "35%" and text_of(tab, ".line-air dd") == "14 of 4,077"
  for (tool, button, percent) in [
    ("Cut links", "Cut them all", "44%"), ("Add links", "Add them all", "24%"),
  ] {
    tab.click(tool)
    tab.click(button)
    expect power_lost(tab) == percent
  }

  for (dial, value) in [("Drought", "100"), ("Sun", "0")] {
    tab.type(dial, value)
    expect power_lost(tab) == "24%"
  }

  tab.click("Nick")
  drag_across_trunk(tab)
  expect power_lost(tab) == "100%" and text_of(tab, ".accounts b") == accounts
}

test "at night, the panel doesn't say that no leaf is shut" with test_tabs {
  set_time_limit(2m)
  tab = open_page()
  tab.type("Sun", "0")
  wait(5s)
  expect tab.has_text(css(".story"), "In the dark the pores close")
  expect text_of(tab, ".line-shut > *") == "Leaves shut by strain or fallen|0 of 949"
}

test "the story says that dry soil keeps the wood strained at night, and calls it dry by day"
    with test_tabs {
  set_time_limit(5m)
  tab = open_page()
  for (sun, drought, playing, words) in [
    ("0", "65", 8s, "the pores are closed, but dry soil keeps the wood strained"),
    (
      "0",
      "0",
      8s,
      "In the dark the pores close. The pull stops, and the strain drains out of the wood.",
    ),
    ("720", "28", 1m, "The soil is dry, "),
  ] {
    tab.press("r")
    tab.type("Sun", sun)
    tab.type("Drought", drought)
    tab.click("Play")
    wait(playing)
    expect tab.has_text(css(".story"), words) and not tab.has_text(css(".story"), "drying")
  }
}

test "the story of a severed tree asks for no soaking, and the tree mends without one"
    with test_tabs {
  set_time_limit(3m)
  tab = open_page()
  tab.type("Sun", "720")
  tab.click("Seasons")  // This holds the drought at 15%.
  tab.click("Nick")
  drag_across_trunk(tab)
  wait(4s)
  story = text_of(tab, ".story")
  expect becomes_true(21s, () => tab.has_text(css(".story"), "bubbles dissolve"))
  expect not story.contains("soak")
  expect story.starts_with("No thread of water joins a leaf to the soil.")
}

fn fits_a_laptop(tab: BrowserTab) -> Bool {
  accounts = tab.bounding_box(css(".accounts"))
  accounts.y + accounts.height + 16.0 <= 768.0
}

test "the story follows a severed tree to its death, and the panel fits throughout" with test_tabs {
  set_time_limit(10m)
  tab = open_page()
  tab.resize(1366, 768)
  tab.type("Sun", "0")
  tab.type("Drought", "50")
  wait(30s)
  tab.click("Nick")
  drag(tab, vec2(3, -20), vec2(3, -20))
  wait(30s)
  drag_across_trunk(tab)
  for (pause, words) in [
    (1s, "joins a leaf to the soil. Vessels refill"),
    (30s, "joins a living leaf to the soil. Air clears"),
    (30s, "joins a living leaf to the soil. Plugs block every route"),
  ] {
    wait(pause)
    expect tab.has_text(css(".story"), words) and fits_a_laptop(tab)
  }

  tab.type("Drought", "0")
  wait(28s)
  expect tab.has_text(css(".story"), "Plugs block every route")
  wait(2s)
  story = text_of(tab, ".story")
  expect story.starts_with("The tree died at 2:30, ") and fits_a_laptop(tab)
  tab.type("Drought", "100")
  tab.click("Add links")
  tab.click("Add them all")
  wait(60s)
  expect text_of(tab, ".story") == story
}

// A line's points, each as how far across it is, from 0 to 180, and how high, from 0.0 to 1.0.
fn line(tab: BrowserTab, name: Str) -> List<(F64, F64)> {
  points = tab.attribute(css("polyline.line-{name}"), "points") else panic("it has points")
  points.split(' ').list().map(point => {
    (x, some(y)) = point.cut(',') else panic("{point} isn't a point")
    (
      x.to_float() else panic("{x} isn't a number"),
      (51.0 - (y.to_float() else panic("{y} isn't a number"))) / 50.0,
    )
  })
}

test "each of the chart's lines follows its own figure, second by second" with test_tabs {
  set_time_limit(5m)
  tab = open_page()
  wait(45s)
  lines = ["dryness", "air", "shut", "breath", "lost"].map(name => line(tab, name))
  expect lines.all(points => points.size == 46)

  var twin = World.new(1)
  for second in 0..=45 {
    if second > 0 { grow(edit twin, 1) }
    levels = [
      dryness_at_roots(twin),
      F64(air_filled(twin).size) / 4077.0,
      F64(count_shut(twin)) / 949.0,
      F64(breath_in_ml_a_second(twin)) / 1100.0,
      (power.measure(twin) * 100.0).round() / 100.0,
    ]
    for k, points in lines {
      // A point is printed to a tenth of a unit, and the chart is 50 units high.
      expect points[second].0 == F64(second * 3) and points[second].1.is_near(levels[k], 0.0011)
    }
  }
}

fn times(tab: BrowserTab) -> Text { text_of(tab, ".chart .times > *") }

test "the chart gives its times and keeps the last three minutes, and a new tree clears it"
    with test_tabs {
  set_time_limit(10m)
  tab = open_page()
  wait(30s)
  expect times(tab) == "0:00|Time since planting|1:00"
    and line(tab, "breath")[30..].map(point => point.0) == [90.0]
  wait(65s)
  expect times(tab) == "0:00|Time since planting|1:35" and line(tab, "breath")[95].0 == 180.0
  wait(143s)
  before = line(tab, "breath")
  wait(2s)
  after = line(tab, "breath")
  expect times(tab) == "1:00|Time since planting|4:00"
  expect after.size == 181 and after[0].0 == 0.0 and after[180].0 == 180.0
  expect after[..179].map(point => point.1) == before[2..].map(point => point.1)

  tab.click("Plant a new tree")
  wait(3s)
  expect times(tab) == "0:00|Time since planting|1:00" and line(tab, "breath").size == 4
}

test "the chart has its scales, and the panel fits a laptop and a phone" with test_tabs {
  set_time_limit(2m)
  tab = open_page()
  expect text_of(tab, ".chart .shares > *") == "100%|0"
  expect tab.is_visible("Breath: the top is 1,100 mL/s or more")
  tab.resize(1366, 768)
  expect fits_a_laptop(tab)

  tab.resize(320, 640)
  expect not tab.overflows_horizontally(css("html"))
    and not tab.overflows_horizontally(css("aside"))
  lines = tab.bounding_box(css(".chart svg"))
  for label in tab.bounding_boxes(css(".chart span")) {
    expect label.height == 16.0 and not label.overlaps(lines)
  }
}
