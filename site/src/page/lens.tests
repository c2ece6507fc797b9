import test_tabs { BrowserTab, becomes_true, css, wait }
import ../helpers/driving { drag, open_page, point_at, text_of }
import ../helpers/growing { grow }
import ../subject
import ../world { World }

with test_tabs

fn mpa(pascals: Int) -> Text { "{(F64(pascals) / 1e6).to_fixed(2)} MPa" }

fn ml(nanoliters_a_step: Int) -> Text { "{(F64(nanoliters_a_step) / 50_000.0).to_fixed(1)} mL/s" }

fn gauge(tab: BrowserTab) -> (Text?, Text?) {
  (tab.attribute(css(".gauge"), "class"), tab.attribute(css(".gauge div"), "style"))
}

test "the lens gives a vessel's own flow, strain and limit as the strain climbs" {
  set_time_limit(5m)
  tab = open_page()
  var twin = World.new(1), colors = List<Text>()
  :vessel(index) = subject.first(twin) else panic("the lens starts on a vessel")
  for _ in 0..23 {
    wait(1s)
    grow(edit twin, 1)
    vessel = twin.tree.pipes[index]
    (strain, limit) = (max(twin.tree.strain(vessel.from), twin.tree.strain(vessel.to)), 1_325_000)
    expect text_of(tab, "figcaption > :not(div)")
      == "Vessel, 122 µm wide|carries {ml(vessel.carried)}|Strain {mpa(strain)}|Limit {mpa(limit)}"

    percent = min(strain * 100 / limit, 100)
    color = if percent >= 94 {
      "gauge taut breaking"
    } else if percent >= 76 {
      "gauge taut"
    } else {
      "gauge"
    }

    expect gauge(tab) == (color, "width: {percent}%;")
    if not colors.has(color) { colors.push(color) }
  }

  expect colors.size == 3
}

test "the lens gives a leaf's own pores, breath, strain and limit" {
  set_time_limit(2m)
  tab = open_page()
  var twin = World.new(1)
  index = twin.anatomy.blades.find_min_by(blade => blade.middle().y) else panic("it has leaves")
  point_at(tab, twin.anatomy.blades[index].middle())
  wait(10s)
  grow(edit twin, 10)
  leaf = twin.tree.leaves[index]
  expect tab.texts(css("figcaption > :not(div)")) == [
    "Leaf, pores {(leaf.opening + 9) / 10}% open",
    "breathes {ml(leaf.breath)}",
    "Strain {mpa(twin.tree.strain(leaf.junction))}",
    "Limit {mpa(leaf.limit)}",
  ]
}

test "an air-filled vessel has no strain, limit or gauge until it refills, and nothing jumps" {
  set_time_limit(5m)
  (width, height) = each((1366, 768), (360, 1400))
  tab = open_page()
  tab.resize(width, height)
  tab.type("Sun", "0")
  tab.type("Drought", "0")
  tab.click("Nick")
  parts = css("aside > *")
  layout = tab.bounding_boxes(parts)
  twin = World.new(1)
  place = subject.first(twin).place(twin)
  drag(tab, place, place)
  wait(1s)
  expect tab.texts(css("figcaption > *")) == ["Vessel, 122 µm wide", "full of air"]
  expect tab.count(css(".gauge")) == 0 and tab.bounding_boxes(parts) == layout

  expect becomes_true(25s, () => tab.has_text(css("figcaption"), "carries"))
  expect tab.has_text(css("figcaption"), "Strain 0.") and tab.is_visible("Limit 1.32 MPa")
  expect tab.count(css(".gauge")) == 1 and tab.bounding_boxes(parts) == layout
}

test "a plugged vessel gives only its width, and nothing jumps" {
  set_time_limit(5m)
  tab = open_page()
  tab.resize(1366, 768)
  tab.click("Add links")
  tab.click("Add them all")
  tab.type("Sun", "0")
  tab.type("Drought", "50")
  wait(60s)
  layout = tab.bounding_boxes(css("aside > *"))
  twin = World.new(1)
  place = subject.first(twin).place(twin)
  tab.click("Nick")
  drag(tab, place, place)
  wait(59s)
  expect tab.texts(css("figcaption > *")) == ["Vessel, 122 µm wide", "full of air"]
  wait(2s)
  expect tab.texts(css("figcaption > *")) == ["Vessel, 122 µm wide", "plugged for good"]
  expect tab.bounding_boxes(css("aside > *")) == layout
}
