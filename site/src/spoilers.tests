// Until a guest is solved, only the clues may tell the order of their visits, or what the dark hid.
import test_tabs { BrowserTab, css, open_tab, wait }
import ./helpers { caption, order, save_as_solved, set_clock, start_over }
import ./rules/house
import ./rules/life { Guest }
import ./rules/look { Hat }
import ./rules/party { Party, hats_on_peg }
import ./rules/planner
import ./words

with test_tabs

const spoilers = ".jump, .other-self, .in-flight, .caption small, #relive"

test "in every party, the album, the chart and the house list visits by their letters" {
  set_time_limit(960s)
  for number in 1..=planner.party_count {
    tab = open_tab("/?party={number}")
    for index, visits in planner.kind_of(number).visits {
      if visits == 1 { continue }
      guest = Guest.all[index]
      tab.click(guest.title)
      expect order(tab) == "ABCDEF".first_bytes(visits)
      expect tab.texts(css(".routes text")).join("") == order(tab)

      // This is who walks in front of whom, and the order that a screen reader goes in.
      on_stage = tab.texts(css(".traveler.{guest.name} .letter"))
      expect on_stage == on_stage.sorted()
      expect tab.count(css(spoilers)) == 0
    }

    tab.close()
  }
}

// At 7:07 in party 38, Otto's first visit begins in the garden, and his fifth in the dining room.
test "visits that begin in the same minute are lettered from left to right" {
  tab = open_tab("/?party=38")
  set_clock(tab, "7:07")
  for start in ["Otto A, in the dining room", "Otto B, in the garden"] {
    expect tab.count(css(".traveler[aria-label^='{start}']")) == 1
  }
}

test "watching a visit stops at its end, and doesn't show where it leads" {
  set_time_limit(120s)
  tab = open_tab("/")
  tab.set_frame_rate(10)
  always(
    () => tab.count(css(spoilers)) == 0,
    () => {
      tab.click("Check this order")
      tab.press_in("Watch Mabel C", "enter")
      wait(20s)
      expect caption(tab) == "Mabel C starts up the time machine."
      tab.click("Play")
      wait(3s)
      expect caption(tab) == ""
    },
  )
}

test "a guest's night stops playing when another tab starts the party over" {
  set_time_limit(120s)
  (tab, other) = (open_tab("/"), open_tab("/"))
  tab.set_frame_rate(10)
  save_as_solved(tab, [1], guests: [:mabel])
  tab.click("Live the night as Mabel")
  (time, sign) = each((1s, ".other-self"), (1s, ".caption small"), (13500ms, ".in-flight"))
  wait(time)
  expect [sign, ".jump", "#relive"].all(part => tab.count(css(part)) > 0)

  start_over(other)
  wait(100ms)
  expect order(tab) == "ABC" and tab.count(css(spoilers)) == 0
}

test "in every party where fuses blow, a deed shows only if it was done in the light" {
  set_time_limit(120s)
  number = each(planner.Kind.soiree.first..=planner.party_count)
  (party, tab) = (planner.plan(number), open_tab("/?party={number}"))
  for blackout in party.blackouts {
    for minute in [blackout.from, blackout.until - 1, blackout.until] {
      set_clock(tab, words.time(minute))
      expect_only_lit_deeds(tab, party, minute)
    }
  }
}

// A deed shows by a noise, a startled mouth, or a change on a peg.
fn expect_only_lit_deeds(tab: BrowserTab, party: Party, minute: Int) {
  for who in party.present_at(minute) {
    visit = party.visit(who)
    is_shown = visit.stop_at(minute) is some(stop)
      and stop.deed is not none
      and stop.moment() <= minute
      and [stop.moment(), minute].all(time => visit.is_lit_at(time, party.blackouts))
    traveler = ".traveler[aria-label^='{words.name(party.lives[who.guest], who.visit)},']"
    expect (tab.count(css("{traveler} :is(.noise, ellipse[cy='-113'])")) > 0) == is_shown
  }

  for hat in Hat.all {
    is_dark = house.is_dark(party.blackouts, house.room_at(house.peg_of(hat)), minute)
    expect tab.count(css(".peg [data-hat={hat.name}]"))
      == if is_dark { 0 } else { hats_on_peg(party.visits(), hat, minute) }
  }
}
