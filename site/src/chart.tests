import test_tabs { css, open_tab }
import ./helpers { choose_guest, clock, left_edge, set_clock, solve_mabel }

with test_tabs

// A place is 4 units wide, so place 22 is drawn at 90.
test "the chart draws each visit, and the jumps only once they're solved" {
  set_time_limit(120s)
  tab = open_tab("/")
  expect tab.count(css(".routes polyline")) == 3 and tab.count(css(".now circle")) == 6
  expect tab.attribute(css(".routes polyline:nth-child(3)"), "points")
    == "90 38 90 48 138 60 138 76 162 82 162 98 198 107 198 123 222 129 222 139"
  expect tab.texts(css(".routes [transform='translate(90 38)']")) == ["C"]
  expect tab.count(css(".jump")) == 0
  solve_mabel(tab)
  expect tab.count(css(".jump")) == 2
  expect tab.count(css(".jump[d='M222 139 L282 1'], .jump[d='M174 122 L102 27']")) == 2
}

test "dragging on the chart moves through rooms and hours, until it's let go" {
  set_time_limit(120s)
  tab = open_tab("/")
  tab.resize(1000, 880)
  chart = css(".chart svg")
  tab.point_at(chart, 10.0, 30.0)
  tab.pointer_down()
  expect clock(tab) == "7:30 pm" and left_edge(tab) == 0
  tab.point_at(chart, 290.0, 180.0)
  tab.pointer_up()
  tab.point_at(chart, 150.0, 60.0)
  expect clock(tab) == "10:00 pm" and left_edge(tab) == 1400
  expect tab.count(css(".now[transform='translate(0 180.0)'] rect[x='175'][width='125']")) == 1
}

// In party 41, Mabel A and Otto A meet at places 16 and 19, from 7:25 until 7:47.
test "a meeting is marked once it's found, and faintly on the chart of a guest who isn't in it" {
  set_time_limit(120s)
  tab = open_tab("/?party=41")
  tab.resize(390, 800)
  expect tab.count(css(".meeting")) == 0
  tab.click("Watch Mabel A")
  set_clock(tab, "7:40")
  for guest, faint in [0, 0, 1, 1] {
    choose_guest(tab, guest)
    expect tab.count(css(".meeting")) == 1 and tab.count(css(".meeting.faint")) == faint
    expect tab.count(css(".chart .meeting[x='61'][y='25'][width='22'][height='22']")) == 1
  }
}
