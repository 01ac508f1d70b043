// The single order is proved of the clues. These see that a viewer really gets them.
import test_tabs { BrowserTab, css, open_tab, wait }
import ./helpers { choose_guest, open_on, save_as_solved, set_clock, start_over }
import ./rules/life { Life }
import ./rules/look { Look, Mark }
import ./rules/planner

with test_tabs

test "watching any visit of any party earns its meetings, and photos that are drawn as it was seen" {
  set_time_limit(5m)
  number = each(1..=planner.party_count)
  tab = open_on(:narrow_window, number)
  for guest, life in planner.plan(number).lives {
    choose_guest(tab, guest)
    for position, index in life.clock_order() {
      watch(tab, life, index, ".visits li:nth-child({position + 1})")
    }
  }
}

fn watch(tab: BrowserTab, life: Life, index: Int, card: Str) {
  (visit, clue, name) = (life.visits[index], life.clues[index], words.name(life, index))
  traveler = ".traveler[aria-label^='{name},']"

  // The photo mustn't be one that was taken in passing, while someone else was watched.
  tab.press_in("Watch {name}", "enter")
  tab.store(:local, "album", none)
  wait(125ms * (visit.end() - visit.start()) + 500ms)
  for line in life.lines {
    if line.speaker.visit != index { continue }
    expect tab.texts(css(".diary ol li")).any(entry => {
      entry.starts_with("{words.time(line.minute)},")
        and entry.contains("{name}: “{line.says.words}”")
    })
  }

  beginning = if clue.first.minute == visit.start() { "Arrives" } else { "First seen" }
  exit = if visit.exit == :on_foot { "Goes home" } else { "Jumps" }
  ending = "{exit}{if clue.last.minute == visit.end() { "" } else { " after" }}"
  for (side, sighting, caption) in [
    ("first", clue.first, beginning),
    ("last", clue.last, ending[..]),
  ] {
    edge = if sighting.is_whole { ":not(.partial)" } else { ".partial" }
    photo = "{card} .photo:{side}-child{edge}"
    expect tab.texts(css("{photo} figcaption")) == ["{caption} {words.time(sighting.minute)}"]
    expect_drawn(tab, "{photo} svg", sighting.look)

    set_clock(tab, words.time(sighting.minute))
    expect_drawn(tab, traveler, sighting.look)
  }

  for minute in [clue.first.minute - 1, clue.last.minute + 1] {
    if not visit.is_here_at(minute) { continue }
    set_clock(tab, words.time(minute))
    expect tab.count(css("{traveler}[aria-label$='too dark to see']:not(:has(.figure))")) == 1
  }
}

// The picture has this look's hair, hat and marks and no others, and is labeled to match.
fn expect_drawn(tab: BrowserTab, picture: Str, look: Look) {
  var parts: List<Text> = ["[data-hair={look.hair.name}]"]
  if look.hat is some(hat) { parts.push("[data-hat={hat.name}]") }
  parts += Mark.all.filter(mark => look.marks.has(mark)).map(mark => "[data-mark={mark.name}]")
  label = "[aria-label$=\"{words.describe(look)}\"]"
  expect tab.count(css(picture + label + parts.map(part => ":has({part})").join(""))) == 1
  expect tab.count(css("{picture} :is([data-hair], [data-hat], [data-mark])")) == parts.size
}

// The dark hides him from 9:02 until 10:01, which is the minute when he leaves.
test "Otto B of party 30 is photographed in his one minute of light, however slow the frames" {
  set_time_limit(120s)
  tab = open_tab("/?party=30")
  tab.set_frame_rate(each(1, 7, 60))
  choose_guest(tab, 1)
  captions = css(".visits li:nth-child(2) figcaption")
  tab.press_in("Watch Otto B", "enter")
  wait(7s)
  expect tab.texts(captions) == ["First seen 10:01", "Not seen leaving yet"]
  wait(80s)
  expect tab.texts(captions) == ["First seen 10:01", "Jumps 10:01"]
}

// Party 2 opens just as Mabel A is about to leave.
test "a departure that's in view is photographed again after starting over" {
  tab = open_tab("/?party=2")
  photos = css(".visits li:first-child .photo svg")
  expect tab.count(photos) == 2
  start_over(tab)
  tab.click("Play")
  wait(2s)
  expect tab.count(photos) == 2
}

test "the keys can bring up a photo's description, as the mouse can" {
  set_time_limit(120s)
  tab = open_tab("/")
  tab.press_in("Watch Mabel A", "tab")
  wait(1s)
  expect tab.texts(css("[role=tooltip]")) == ["long hair, a blob of icing, a fried egg and no hat"]
}

test "a visit that ends in the dark says whether the guest jumps or goes home, and it fits" {
  set_time_limit(120s)
  tab = open_tab("/?party=29")
  tab.resize(each(320, 390, 1280), 800)
  save_as_solved(tab, [29], guests: [:mabel])
  expect tab.texts(css(".photo.partial:last-child figcaption"))
    == ["Jumps after 10:05", "Jumps after 8:52", "Goes home after 9:47"]
  for card in 1..=6 {
    expect not tab.overflows_horizontally(css(".visits li:nth-child({card}) .photo:last-child"))
  }
}
