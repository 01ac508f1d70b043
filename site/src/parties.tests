import test_tabs { BrowserTab, css, open_blank_tab, open_tab }
import ./helpers { caption, clock, move_earlier, order, save_as_solved, solve_mabel, verdict }
import ./rules/life { Guest }

with test_tabs

test "a party is finished when every guest is, and each wrong order counts once" {
  set_time_limit(120s)
  tab = open_tab("/")
  tab.click("Check this order")
  tab.click("Check this order")
  solve_mabel(tab)
  tab.click("Next guest")
  move_earlier(tab, "Otto C", 2)
  tab.click("Check this order")
  expect verdict(tab)
    == "Paradox! Otto leaves C with the top hat, but starts A with the fez. Nothing changes inside a time machine."
  move_earlier(tab, "Otto B", 1)
  tab.click("Check this order")
  tab.click("Next guest")
  move_earlier(tab, "Pip B", 1)
  expect tab.count(css(".finale")) == 0
  tab.click("Check this order")
  expect tab.texts(css(".finale p")) == ["Everyone is accounted for, with 2 paradoxes."]

  tab.click("On to party 2")
  expect tab.address().ends_with("?party=2") and order(tab) == "ABC"
  tab.visit("/")
  tab.click("No. 2: Tea party")
  expect tab.texts(css(".parties .done")) == ["1✓"]
}

test "the last party offers the first that was skipped, or else says that it was the last" {
  set_time_limit(120s)
  (skipped, ending): (List<Int>, Text) =
    each(([], "That was the last party. Time to send the invitations."), ([3, 12], "On to party 3"))
  tab = open_tab("/?party=50")
  save_as_solved(tab, List.filled_by(50, i => i + 1).filter(number => not skipped.has(number)))
  expect tab.texts(css(".finale > *")) == ["Everyone is accounted for, with no paradoxes.", ending]
}

test "a link names a party, and a bad link opens the first" {
  expect open_tab("/?party=40").is_visible("No. 40: Bedlam")
  expect open_tab("/?party=50").is_visible("No. 50: Reunion")
  for bad in ["0", "51", "cake", ""] {
    expect open_tab("/?party={bad}").is_visible("No. 1: Tea party")
  }
}

test "a smaller party can be opened in the middle of a guest's night" {
  tab = open_tab("/?party=21")
  tab.click(css("[role=tab]:nth-child(4)"))
  expect verdict(tab) == "Granny Ida came just once, so there's nothing to untangle."
  tab.click("Live the night as Ida")
  tab.click("No. 21: Bedlam")
  tab.click("Party 1")
  expect caption(tab) == "" and clock(tab) == "8:35 pm" and tab.is_visible("Watch Mabel A")
}

test "starting over asks first, and forgets only the open party" {
  tab = open_tab("/")
  save_as_solved(tab, [1, 2], guests: [:mabel])
  for (answer, expected) in [("Cancel", "CAB"), ("Forget it", "ABC")] {
    tab.click("No. 1: Tea party")
    tab.click("Start this party over")
    tab.click(answer)
    expect order(tab) == expected
  }

  tab.visit("/?party=2")
  expect verdict(tab).starts_with("That's it!")
}

test "the score believes no more of a saved album than the cards do" {
  tab = open_tab("/?party=1")
  (pip, is_solved) = each(
    (`{"is_settled": true}`, false),
    (`{"order": [1, 0], "is_settled": true}`, false),
    (`{"order": [0, 1, 2], "is_settled": true}`, false),
    (`{"order": [0, 1]}`, false),
    (`{"order": [0, 1], "is_settled": true}`, true),
  )
  solved = `{"order": [0, 1, 2], "is_settled": true}`
  save_first_party(tab, solved, solved, pip)
  expect tab.count(css(".tick")) == if is_solved { 3 } else { 2 }
  expect tab.count(css(".confetti, .finale")) == if is_solved { 2 } else { 0 }
  tab.click("No. 1: Tea party")
  expect tab.texts(css(".parties .done")).join("") == if is_solved { "1★" } else { "" }
}

test "an album that only says that it's settled earns nothing" {
  tab = open_blank_tab()
  boast = `{"is_settled": true}`
  save_first_party(tab, boast, boast, boast)
  tab.visit("/")
  tab.click("No. 1: Tea party")
  expect tab.count(css(".tick, .confetti, .parties .done")) == 0
}

fn save_first_party(tab: BrowserTab, mabel: Str, otto: Str, pip: Str) {
  pages = `"1/mabel": ` + mabel + `, "1/otto": ` + otto + `, "1/pip": ` + pip
  tab.store(:local, "album", `{"pages": {` + pages + `}}`)
}

// Every third party took a paradox. These pages have only the fields that were saved before
// meetings.
test "an album from before the Reunions keeps its ticks and stars, and goes on to party 41" {
  set_time_limit(120s)
  var pages = List<Text>()
  for number in 1..=40 {
    for guest, visits in planner.kind_of(number).visits {
      lived = List.filled_by(visits, i => "{i}")
      refused: Text = if guest == 0 and number % 3 == 0 {
        "[{lived.reversed().join(",")}]"
      } else {
        ""
      }

      page =
        "\"order\":[{lived.join(",")}],\"watched\":[0],\"refused\":[{refused}],\"is_settled\":true"
      pages.push("\"{number}/{Guest.all[guest].name}\":\{{page}}")
    }
  }

  tab = open_blank_tab()
  tab.store(:local, "album", `{"pages":{` + pages.join(",") + `}}`)
  tab.visit("/")
  tab.click("No. 41: Reunion")
  expect tab.texts(css(".parties .done"))
    == List.filled_by(40, i => "{i + 1}{if i % 3 == 2 { "✓" } else { "★" }}")
  tab.click("Party 1, solved with no paradoxes")
  expect verdict(tab) == "That's it! Mabel lived it as C → A → B."
}
