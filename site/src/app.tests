import shading { vec2 }
import test_tabs { css, open_tab, wait }
import ./helpers/driving { drag, drag_across_trunk, open_world, point_at, point_in_window }
import ./helpers/viewing {
  color, crown, grass, is_air, is_green, is_link, is_litter, is_plug, is_shut, is_snag, is_strained,
  is_sun, is_traced, is_water, is_withered, lens_row, look, row, sky_specks, trunk, trunk_rows,
}

with test_tabs

fn tenths(liters: Str) -> Int {
  liters.replace(" L", "").replace(".", "").to_int() else panic("{liters} isn't an amount")
}

test "the first picture has the tree, full of water, in moist soil under a morning sun" {
  set_time_limit(10m)
  tab = open_world()
  look(tab)
  expect trunk(tab).count(is_water) > 6  // Most of a row is wood, or the dim water between beads.
  expect not trunk(tab).any(is_air)
  expect crown(tab).count(is_green) > 30 and not crown(tab).any(is_withered)
  expect is_sun(color(tab, -59.2, -55.6)) and not is_sun(color(tab, 59.2, -55.6))
  (sky, earth, turf) = (color(tab, 40.0, -88.0), color(tab, 55.0, 24.0), color(tab, 40.0, 0.0))
  expect sky.b > sky.r + 50
  expect earth.b < earth.r < 110
  expect turf.g > turf.r
  expect row(tab, 6.0, -10.0).any(bark => bark.r > bark.g and bark.r > bark.b + 20)
}

test "left alone, the soil dries, air breaks into the trunk and leaves wither" {
  set_time_limit(10m)
  tab = open_world()
  wait(60s)
  look(tab)
  expect color(tab, 55.0, 24.0).r > 115
  expect trunk(tab).count(is_air) > 3
  expect crown(tab).count(is_withered) > 5
}

test "the sun can be dragged across the sky, and stays there" {
  set_time_limit(10m)
  tab = open_world()
  drag(tab, vec2(-59, -56), vec2(59.2, -55.6))
  wait(4s)
  look(tab)
  expect is_sun(color(tab, 59.2, -55.6)) and not is_sun(color(tab, -59.2, -55.6))
  expect tab.texts(css(".sun .number")) == ["15:40"] and not tab.is_checked("Days")
}

test "the dials bring night and drought, and the tree outlives the loss of the GPU" {
  set_time_limit(10m)
  tab = open_world()
  tab.type("Sun", "0")
  tab.type("Drought", "100")
  wait(20s)
  tab.lose_gpu(missing_for: 1s)
  wait(3s)
  look(tab)
  expect tab.texts(css(".dial .number")) == ["100%", "0:00"]
  expect color(tab, 40.0, -88.0).b < 80 and color(tab, 0.0, -85.0).b > 180
  expect trunk(tab).count(is_air) > 12  // A tree that had started over would have next to none.
}

test "a paused tree is still there after a sleep that takes the GPU away" {
  set_time_limit(10m)
  tab = open_world()
  tab.click("Pause")
  wait(1s)
  tab.hide()
  tab.lose_gpu(missing_for: 1s)
  wait(5s)
  tab.show()
  look(tab)
  expect trunk(tab).count(is_water) > 6
}

test "however the GPU goes and comes back, the same tree is drawn and can go on" {
  set_time_limit(10m)
  (is_paused, is_hidden) = (each(false, true), each(false, true))
  tab = open_world()

  // The nick tells this tree from a new one, and the test ends before it can mend.
  tab.click("Nick")
  drag(tab, vec2(-10, -17), vec2(-2, -17))
  if is_paused {
    wait(1s)
    tab.click("Pause")
  }

  for missing_for in [0s, 3s] {
    wait(1s)
    if is_hidden { tab.hide() }
    tab.lose_gpu(missing_for: missing_for)
    wait(5s)
    if is_hidden { tab.show() }
  }

  look(tab)
  expect trunk(tab)[..20].count(is_air) > 5 and not trunk(tab)[35..].any(is_air)
  if is_paused { tab.click("Play") }
  accounts = tab.texts(css(".accounts b"))
  wait(2s)
  expect tab.texts(css(".accounts b")) != accounts
}

test "zoomed in, the picture can be dragged down to the trunk" {
  set_time_limit(10m)
  tab = open_world()
  for _ in 0..4 { tab.click("Zoom in") }
  expect tab.is_disabled("Zoom in")
  for _ in 0..4 { drag(tab, vec2(0, 12), vec2(0, -76)) }
  look(tab)

  // The trunk now fills the canvas, so there's wood and water where there was only sky.
  top = row(tab, -60.0, -88.0, spacing: 9.0)
  expect top.any(is_water) and top.count(color => color.b < 60) > 5
}

test "without a GPU, the page says so" {
  tab = open_tab("/")
  wait(100ms)
  expect tab.is_visible("This page needs a browser with WebGPU to draw the tree.")
}

test "the tools cut and add links, nick the trunk and dry the soil, and a new tree starts afresh" {
  set_time_limit(10m)
  tab = open_world()
  tab.click("Pause")
  tab.click("Add links")
  drag(tab, vec2(-10, -17), vec2(10, -17))
  look(tab)
  expect trunk_rows(tab).count(is_link) > 20
  tab.click("Cut links")
  tab.click("Cut them all")
  look(tab)
  expect not trunk_rows(tab).any(is_link)

  tab.click("Play")
  tab.click("Nick")
  drag(tab, vec2(-10, -17), vec2(0, -17))
  tab.click("Dry soil")
  for _ in 0..2 { drag(tab, vec2(50, 24), vec2(55, 24)) }
  wait(3s)
  look(tab)
  expect trunk(tab)[..25].count(is_air) > 5 and not trunk(tab)[35..].any(is_air)
  expect color(tab, 55.0, 24.0).r > 115 and color(tab, -55.0, 24.0).r < 100

  tab.click("Plant a new tree")
  tab.click("Replace it")
  look(tab)
  expect not trunk(tab).any(is_air)
}

test "the panel tells the story, and its accounts add up" {
  set_time_limit(10m)
  tab = open_tab("/")
  tab.set_frame_rate(5)
  wait(2s)
  expect tab.has_text(css(".story"), "Sunlit leaves breathe out water")
  expect tab.texts(css(".figures dd"))[..3] == ["15%", "0 of 4,077", "0 of 949"]

  wait(30s)
  expect tab.has_text(css(".story"), "Air is breaking in")
  expect tab.texts(css(".line-air dd")) != ["0 of 4,077"]
  [taken, in_tree, breathed] =
    tab.texts(css(".accounts b")).map(text => tenths(text)) else panic("it has three figures")
  expect taken == in_tree + breathed and 1550 < in_tree < 1640 and 200 < breathed < 350
  expect (tab.attribute(css("polyline.line-air"), "points") else "").split(' ').list().size == 33
}

test "the lens starts on the trunk, and follows the pointer to a leaf" {
  set_time_limit(10m)
  tab = open_world()
  look(tab)
  expect tab.has_text(css(".lens b"), "Vessel") and tab.has_text(css(".lens span"), "carries")
  expect lens_row(tab).any(is_water) and not lens_row(tab).any(is_green)
  point_at(tab, vec2(44, -36))
  look(tab)
  expect tab.has_text(css(".lens b"), "% open") and tab.has_text(css(".lens span"), "breathes")
  expect lens_row(tab).count(is_green) > 10

  // The leaf is on the right, so its routes light up that side of the trunk alone.
  wood = row(tab, -4.0, -10.0)
  expect not wood[..20].any(is_traced) and wood[30..].any(is_traced)
}

test "at 0:00, a leaf's routes are lit down the trunk and into the roots" {
  set_time_limit(10m)
  tab = open_world(width: 1366, height: 768)
  tab.press("r")
  point_in_window(tab, 643.0, 239.0)
  look(tab)
  expect tab.has_text(css(".lens span"), "breathes")
  expect tab.texts(css(".line-air dd, .line-shut dd, .line-lost dd"))
    == ["0 of 4,077", "0 of 949", "0%"]
  for height in [-17.0, -3.0] { expect row(tab, -6.0, height).any(is_traced) }
  expect [-16.0, -5.0].flat_map(x => row(tab, x, 4.0)).any(is_traced)

  tab.type("Sun", "720")
  tab.type("Drought", "100")
  tab.press("n")
  wait(200ms)
  expect tab.texts(css(".line-air dd, .line-shut dd")) == ["0 of 3,892", "0 of 927"]
}

test "keys choose a tool, pause the world and open the guide" {
  tab = open_tab("/")
  tab.set_frame_rate(5)
  wait(1s)
  tab.press("4")
  expect tab.texts(css(".tools [aria-pressed=true]")) == ["Cut links"]
  tab.press("p")
  accounts = tab.texts(css(".accounts b"))
  wait(2s)
  expect tab.texts(css(".accounts b")) == accounts
  tab.press("p")
  wait(2s)
  expect tab.texts(css(".accounts b")) != accounts

  tab.press("?")
  for words in ["Weigh the cross-links", "plugged for good", "longest drought", "second drought"] {
    expect tab.has_text(css("dialog"), words)
  }

  tab.click("Back to the tree")
  expect tab.count(css("dialog")) == 0
}

test "vapor rises from a healthy crown, and a nick flashes" {
  set_time_limit(10m)
  tab = open_world()
  tab.click("Pause")
  tab.click("Nick")
  point_at(tab, vec2(3, -17))
  tab.pointer_down()
  tab.pointer_up()
  point_at(tab, vec2(40, -10))
  look(tab)
  expect sky_specks(tab, -28.0, [-81.0, -81.5, -82.0, -82.5, -83.0]) > 0
  expect sky_specks(tab, -60.0, [-24.0, -26.0, -28.0]) == 0
  expect trunk(tab).count(is_air) > 2 and not trunk(tab).any(is_strained)
  expect crown(tab).count(is_shut) < 4  // The edge of a twig can pass for one.
  expect not grass(tab).any(is_litter)
}

test "in a drought, vessels strain and leaves shut and fall, and then it rains" {
  set_time_limit(10m)
  tab = open_world()
  tab.type("Sun", "720")
  tab.type("Drought", "75")
  wait(12s)
  look(tab)
  expect trunk(tab).count(is_strained) > 5
  wait(10s)
  look(tab)
  expect crown(tab).count(is_shut) > 5

  wait(45s)
  tab.type("Drought", "0")
  wait(2s)
  look(tab)
  expect grass(tab).count(is_litter) > 10
  expect sky_specks(tab, -66.0, [-24.0, -30.0, -36.0, -70.0, -76.0, -82.0, -88.0]) > 0
}

test "air that stays for a minute turns into plugs, which have a color of their own" {
  set_time_limit(10m)
  tab = open_world()
  tab.type("Sun", "0")
  tab.type("Drought", "50")

  // By now the soil is too dry for the nicks to refill.
  wait(15s)
  tab.click("Nick")
  drag(tab, vec2(-10, -17), vec2(0, -17))
  point_at(tab, vec2(40, -10))  // The tool's white ring would pass for air.
  wait(58s)
  look(tab)
  expect trunk(tab)[..25].count(is_air) > 5 and not trunk(tab).any(is_plug)
  expect tab.texts(css(".line-air dd, .count-plugged dd")) == ["13 of 4,077", "0 of 4,077"]
  wait(3s)
  look(tab)
  expect trunk(tab)[..25].count(is_plug) > 5 and not trunk(tab)[35..].any(is_plug)
  expect not trunk(tab).any(is_air) and not trunk(tab).any(is_strained)
  expect tab.texts(css(".line-air dd, .count-plugged dd")) == ["0 of 4,077", "13 of 4,077"]
  expect tab.texts(css(".key-plugged")) == ["Plugged"]
}

test "a bare twig turns into a pale snag when its leaf dies" {
  set_time_limit(10m)
  tab = open_world()
  tab.type("Sun", "0")
  tab.type("Drought", "50")
  wait(15s)
  tab.click("Nick")
  drag_across_trunk(tab)
  wait(88s)
  look(tab)
  expect not crown(tab).any(is_snag)
  expect tab.texts(css(".line-shut dd, .count-dead dd")) == ["949 of 949", "0 of 949"]
  wait(3s)
  look(tab)
  expect crown(tab).count(is_snag) > 3
  expect tab.texts(css(".line-shut dd, .count-dead dd")) == ["949 of 949", "949 of 949"]
}

test "the guide opens at its top, though it's taller than a laptop's screen" {
  set_time_limit(2m)
  tab = open_tab("/")
  tab.resize(1366, 768)
  tab.click("Things to try")
  expect tab.bounding_box(css("dialog h2")).y > 0.0
  tab.press("tab")
  tab.press("enter")
  expect tab.count(css("dialog")) == 0
}

test "the experiments that compare runs start over and never reload, and R is among the keys" {
  tab = open_tab("/")
  tab.click("Things to try")
  for title in ["Weigh the cross-links. ", "Find the point of no return. "] {
    [words] = tab.texts(css("dialog li")).filter(text => text.starts_with(title))
      else panic("it's listed once")
    expect words.starts_with("{title}Start over, ") and words.contains("Then start over, ")
  }

  expect not tab.has_text(css("dialog"), "reload")
  row = tab.texts(css(".shortcuts dt")).find("Start over") else panic("it's among the keys")
  expect tab.texts(css(".shortcuts dd"))[row] == "R"
}
