// In party 41, Mabel meets Otto at 7:31 and at 9:06, and herself from 8:55 until 9:14.
import test_tabs { BrowserTab, css, open_blank_tab, open_tab, wait }
import ./helpers {
  choose_guest, clock, left_edge, move_earlier, order, speech, start_over, verdict,
}
import ./rules/planner

with test_tabs

const two_mabels = "8:55, in the dining room Mabel E: “Is that me?” Mabel D: “I remember this.”"

// Such as "2 of 3: 7:31 9:06".
fn summary(tab: BrowserTab) -> Text {
  count = tab.texts(css(".diary h2")).join("").replace("Meetings found: ", "")
  "{count}:{tab.texts(css(".diary b")).map(title => " {title.cut(',').0}").join("")}"
}

fn open_narrow() -> BrowserTab {
  tab = open_blank_tab()
  tab.resize(320, 640)
  tab.visit("/?party=41")
  tab.set_frame_rate(10)
  tab
}

test "a watched meeting is listed, kept, shown again when it's pressed, and forgotten on starting over" {
  set_time_limit(120s)
  tab = open_narrow()
  tab.click("Watch Mabel E")
  wait(5s)
  expect summary(tab) == "1 of 3: 8:55"
  tab.reload()
  expect tab.texts(css(".diary li")) == [two_mabels] and speech(tab) == ""
  expect not tab.overflows_horizontally(css("html"))

  entry = css(".diary button")
  each(tab.click(entry), tab.press_in(entry, "enter"), tab.press_in(entry, "space"))
  wait(1s)

  // The two stand at 1008 and 1104, and the view is 569 wide.
  expect clock(tab) == "8:55 pm" and left_edge(tab) == 771
  expect speech(tab) == "Is that me? I remember this." and tab.bounding_box(css(".stage")).y > -1.0
  start_over(tab)
  wait(1s)
  expect summary(tab) == "0 of 3:"
  tab.reload()
  expect summary(tab) == "0 of 3:"
}

// The chart puts the view's left edge where it's wanted. Mabel E is at 1008, and Mabel D at 1104.
test "a meeting is found only while it's on, and with both copies in view" {
  set_time_limit(120s)
  (minute, edge, is_found) = each(
    ("115", 1000, true),
    ("133", 1000, true),
    ("120", 1020, false),
    ("114", 1000, false),
    ("134", 1000, false),
  )
  tab = open_narrow()
  tab.point_at(css(".chart svg"), (F64(edge) + 285.0) / 8.0, 5.0)
  tab.pointer_down()
  tab.pointer_up()
  tab.type("Time of evening", minute)
  expect summary(tab) == if is_found { "1 of 3: 8:55" } else { "0 of 3:" }
}

test "opening a Reunion finds nothing, with the whole house in view, wherever the clock was" {
  set_time_limit(120s)
  number = each(41..=50)
  (party, tab) = (planner.plan(number), open_blank_tab())
  tab.resize(2400, 700)
  tab.visit("/?party=1")
  tab.type("Time of evening", "{party.meetings[0].from}")
  tab.click("No. 1: Tea party")
  tab.click("Party {number}")
  for _ in 0..2 {
    wait(1s)
    for guest in 0..4 {
      choose_guest(tab, guest)
      total = party.meetings.count(it => [it.left.who.guest, it.right.who.guest].has(guest))
      expect summary(tab) == "0 of {total}:" and total > 0 and speech(tab) == ""
    }

    tab.reload()
  }
}

test "a false memory is a paradox that finds its meetings and no photo, and solving finds the rest" {
  set_time_limit(120s)
  tab = open_tab("/?party=41")
  pages = `"41/mabel": {"order": [1, 0, 2, 3, 4, 5]}, "41/otto": {"order": [1, 0, 2, 3, 4]}`
  tab.store(:local, "album", `{"pages": {` + pages + `}}`)
  blanks = tab.count(css(".photo.blank"))
  tab.click("Check this order")
  expect verdict(tab).starts_with(
    "Paradox! Mabel says “I remember this.” in D, but doesn't live the other side of that meeting until E."
  )
  expect order(tab) == "DEAFBC" and tab.texts(css(".blamed .tag")) == ["D"]
  expect summary(tab) == "1 of 3: 8:55" and tab.count(css(".photo.blank")) == blanks

  if each(true, false) {
    move_earlier(tab, "Mabel E", 1)
    tab.click("Check this order")
    expect summary(tab) == "3 of 3: 7:31 8:55 9:06"
    choose_guest(tab, 1)
  } else {
    choose_guest(tab, 1)
    tab.click("Check this order")
    expect verdict(tab)
      .starts_with("Paradox! Otto says “You again!” in B, but doesn't first meet Mabel until D.")
  }

  expect tab.texts(css(".diary li")) == [
    "7:31, in the dining room Mabel A: “Hello!” Otto B: “You again!”",
    "9:06, in the garden Mabel F: “You again!” Otto D: “Hello!”",
  ]
  choose_guest(tab, 2)
  expect summary(tab) == "0 of 3:"
}

test "two tabs pool what they find, and one that's left on a meeting doesn't undo starting over" {
  set_time_limit(120s)
  (first, second) = (open_narrow(), open_narrow())
  first.click("Watch Mabel E")
  second.click("Watch Mabel A")
  first.type("Time of evening", "120")
  second.type("Time of evening", "40")
  expect [first, second].all(tab => summary(tab) == "2 of 3: 7:31 8:55")
  start_over(second)
  wait(1s)
  expect [first, second].all(tab => summary(tab) == "0 of 3:")
  first.type("Time of evening", "121")
  expect [first, second].all(tab => summary(tab) == "1 of 3: 8:55")
}

test "parties 1 to 40 say nothing of meetings" {
  (number, has_meetings) = each((1, false), (7, false), (40, false), (41, true))
  screen = open_tab("/?party={number}").screen()
  expect screen.lower_ascii().contains("meet") == has_meetings
}

test "party 41 explains meetings, even on a phone, and so does How to play" {
  set_time_limit(120s)
  (tab, part) = (open_narrow(), each(".diary", "dialog"))
  if part == "dialog" { tab.click("How to play") }
  explained = tab.texts(css("{part} .laws")).join(" ")
  expect ["Is that me?", "I remember this.", "Hello!", "You again!"].all(
    said => explained.contains(said)
  )
  expect tab.is_visible(css("{part} b", text: "To find a meeting,"))
}
