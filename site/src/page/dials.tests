// Dials that read the same give the same run, however they got there.
import shading { vec2 }
import test_tabs { BrowserTab, wait }
import ../helpers/driving {
  dials, open_laptop, open_page, panel, point_at, point_in_window, set_dials, start_over,
}

with test_tabs

fn play_and_read_panel(tab: BrowserTab, playing: Duration) -> (Text, List<Text>) {
  tab.click("Play")
  wait(playing)
  panel(tab)
}

test "a sun that's dragged to 12:00 gives the same run as one that's dialed there" {
  set_time_limit(20m)
  tab = open_laptop()
  start_over(tab)
  set_dials(tab, "720", "65")
  noted = play_and_read_panel(tab, 2m)
  for across in [850.0, 852.0] {
    start_over(tab)
    tab.type("Drought", "65")
    point_at(tab, vec2(-59, -56))
    tab.pointer_down()
    point_in_window(tab, across, 43.0)
    tab.pointer_up()
    expect dials(tab) == ("65%|12:00", false, false)
    expect play_and_read_panel(tab, 2m) == noted
  }
}

test "unticking Days gives the same run as moving the Sun dial a notch and back" {
  set_time_limit(10m)
  tab = open_page()
  runs = [false, true].map(is_by_dial => {
    start_over(tab)
    if is_by_dial {
      for minutes in ["510", "500"] { tab.type("Sun", minutes) }
    } else {
      tab.click("Days")
    }

    tab.type("Drought", "65")
    expect dials(tab) == ("65%|8:20", false, false)
    play_and_read_panel(tab, 2m)
  })

  expect runs[0] == runs[1]
}

test "unticking a box and ticking it again at 0:00 changes nothing, for a later tree too" {
  set_time_limit(10m)
  tab = open_page()
  if each(false, true) {
    wait(13s)
    tab.press("n")
  }

  start_over(tab)
  left_alone = play_and_read_panel(tab, 40s)
  for box in ["Days", "Seasons"] {
    start_over(tab)
    for _ in 0..2 { tab.click(box) }
    expect play_and_read_panel(tab, 40s) == left_alone
  }
}
