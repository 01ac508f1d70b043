// In party 41, Mabel meets Otto at 7:25 and at 7:50, and herself from 8:26 until 8:47.
import test_tabs { BrowserTab, css, open_blank_tab, open_tab, wait }
import ./helpers {
  choose_guest, clock, left_edge, move_earlier, open_on, order, set_clock, speech, start_over,
  verdict,
}
import ./rules/planner

with test_tabs

const two_mabels = "8:26, in the parlor Mabel D: “I remember this.” Mabel C: “Is that me?”"

// Such as "2 of 3: 7:25 9:06".
fn summary(tab: BrowserTab) -> Text {
  count = tab.texts(css(".diary h2")).join("").replace("Meetings found: ", "")
  "{count}:{tab.texts(css(".diary ol b")).map(title => " {title.cut(',').0}").join("")}"
}

test "a watched meeting is listed, kept, shown again when it's pressed, and forgotten on starting over" {
  set_time_limit(120s)
  tab = open_on(:narrow_window, 41)
  tab.click("Watch Mabel C")
  wait(5s)
  expect summary(tab) == "1 of 3: 8:26"
  tab.reload()
  expect tab.texts(css(".diary ol li")) == [two_mabels] and speech(tab) == ""
  expect not tab.overflows_horizontally(css("html"))

  entry = css(".diary button")
  each(tab.click(entry), tab.press_in(entry, "enter"), tab.press_in(entry, "space"))
  wait(1s)

  // The two stand at 624 and 720, and the view is 569 wide.
  expect clock(tab) == "8:26 pm" and left_edge(tab) == 387
  expect speech(tab) == "I remember this. Is that me?" and tab.bounding_box(css(".stage")).y > -1.0
  start_over(tab)
  wait(1s)
  expect summary(tab) == "0 of 3:"
  tab.reload()
  expect summary(tab) == "0 of 3:"
}

// The chart puts the view's left edge where it's wanted. Mabel D is at 624, and Mabel C at 720.
test "a meeting is found only while it's on, and with both copies in view" {
  set_time_limit(120s)
  (time, edge, is_found) = each(
    ("8:26", 616, true),
    ("8:46", 616, true),
    ("8:30", 636, false),
    ("8:25", 616, false),
    ("8:47", 616, false),
  )
  tab = open_on(:narrow_window, 41)
  tab.point_at(css(".chart svg"), (F64(edge) + 285.0) / 8.0, 5.0)
  tab.pointer_down()
  tab.pointer_up()
  set_clock(tab, time)
  expect summary(tab) == if is_found { "1 of 3: 8:26" } else { "0 of 3:" }
}

test "opening a Reunion finds nothing, with the whole house in view, wherever the clock was" {
  set_time_limit(120s)
  number = each(41..=50)
  (party, tab) = (planner.plan(number), open_blank_tab())
  tab.resize(2400, 700)
  tab.visit("/?party=1")
  set_clock(tab, words.time(party.meetings[0].from))
  tab.click("No. 1: Tea party")
  tab.click("Party {number}")
  for _ in 0..2 {
    wait(1s)
    for guest in 0..4 {
      choose_guest(tab, guest)
      total = party.meetings.count(it => [it.left.who.guest, it.right.who.guest].has(guest))
      expect summary(tab) == "0 of {total}:" and total > 0 and speech(tab) == ""
    }

    tab.reload()
  }
}

test "a false memory is a paradox that finds its meetings and no photo, and solving finds the rest" {
  set_time_limit(120s)
  tab = open_tab("/?party=41")
  pages = `"41/mabel": {"order": [0, 1, 3, 2, 4, 5]}, "41/otto": {"order": [0, 2, 1, 3, 4]}`
  tab.store(:local, "album", `{"pages": {` + pages + `}}`)
  blanks = tab.count(css(".photo.blank"))
  tab.click("Check this order")
  expect verdict(tab).starts_with(
    "Paradox! Mabel says “I remember this.” in D, but doesn't live the other side of that meeting until C."
  )
  expect order(tab) == "FEDCAB" and tab.texts(css(".blamed .tag")) == ["D"]
  expect summary(tab) == "1 of 3: 8:26" and tab.count(css(".photo.blank")) == blanks

  if each(true, false) {
    move_earlier(tab, "Mabel C", 1)
    tab.click("Check this order")
    expect summary(tab) == "3 of 3: 7:25 7:50 8:26"
    choose_guest(tab, 1)
  } else {
    choose_guest(tab, 1)
    tab.click("Check this order")
    expect verdict(tab)
      .starts_with("Paradox! Otto says “You again!” in A, but doesn't first meet Mabel until B.")
  }

  expect tab.texts(css(".diary ol li")) == [
    "7:25, in the parlor Mabel A: “Hello!” Otto A: “You again!”",
    "7:50, in the dining room Mabel B: “You again!” Otto B: “Hello!”",
  ]
  choose_guest(tab, 2)
  expect summary(tab) == "0 of 2:"
}

test "two tabs pool what they find, and one that's left on a meeting doesn't undo starting over" {
  set_time_limit(120s)
  (first, second) = (open_on(:narrow_window, 41), open_on(:narrow_window, 41))
  first.click("Watch Mabel C")
  second.click("Watch Mabel A")
  set_clock(first, "8:30")
  set_clock(second, "7:40")
  expect [first, second].all(tab => summary(tab) == "2 of 3: 7:25 8:26")
  start_over(second)
  wait(1s)
  expect [first, second].all(tab => summary(tab) == "0 of 3:")
  set_clock(first, "8:31")
  expect [first, second].all(tab => summary(tab) == "1 of 3: 8:26")
}

test "parties 1 to 40 say nothing of meetings" {
  (number, has_meetings) = each((1, false), (7, false), (40, false), (41, true))
  screen = open_tab("/?party={number}").screen()
  expect screen.lower_ascii().contains("meet") == has_meetings
}

test "party 41 explains meetings, even on a phone, and so does How to play" {
  set_time_limit(120s)
  (tab, part) = (open_on(:narrow_window, 41), each(".diary", "dialog"))
  if part == "dialog" { tab.click("How to play") }
  explained = tab.texts(css("{part} .laws")).join(" ")
  expect ["Is that me?", "I remember this.", "Hello!", "You again!"].all(
    said => explained.contains(said)
  )
  expect tab.is_visible(css("{part} b", text: "To find a meeting,"))
}
