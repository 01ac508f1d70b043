// The sentences that the page makes up from a party.
import ./rules/life { Life }
import ./rules/look { Look, Mark }

const first_hour = 7

pub fn time(minute: Int) -> Text { "{first_hour + minute / 60}:{(minute % 60).zero_pad(2)}" }

pub fn name(life: Life, visit: Int) -> Text { "{life.guest.short_name} {life.letter(visit)}" }

pub fn describe(look: Look) -> Text {
  var parts: List<Text> = [look.hair.noun]
  for mark in Mark.all {
    if look.marks.has(mark) { parts.push(mark.noun) }
  }

  "{parts.join(", ")} and {look.hat?.noun else "no hat"}"
}
