// The sentences that the page makes up from a party.
import ./rules/life { BadJump, BadMemory, Guest, Life, Paradox }
import ./rules/look { Hat, Look, Mark }
import ./rules/meetings { Side }
import ./rules/party { Party }

const first_hour = 7

pub fn time(minute: Int) -> Text { "{first_hour + minute / 60}:{(minute % 60).zero_pad(2)}" }

pub fn duration(minutes: Int) -> Text { "{minutes / 60} h {(minutes % 60).zero_pad(2)} min" }

pub fn name(life: Life, visit: Int) -> Text { "{life.guest.short_name} {life.letter(visit)}" }

pub fn quote(side: Side, party: Party) -> Text {
  "{name(party.lives[side.who.guest], side.who.visit)}: “{side.says.words}”"
}

pub fn describe(look: Look) -> Text {
  var parts: List<Text> = [look.hair.noun]
  for mark in Mark.all {
    if look.marks.has(mark) { parts.push(mark.noun) }
  }

  "{parts.join(", ")} and {hat_noun(look.hat)}"
}

pub fn explain(paradox: Paradox, life: Life, order: [Int]) -> Text {
  match paradox {
    :jump(jump) => explain_jump(jump, life, order)
    :memory(memory) => explain_memory(memory, life)
  }
}

fn explain_memory(paradox: BadMemory, life: Life) -> Text {
  line = paradox.line
  (now, first) = (life.letter(line.speaker.visit), life.letter(paradox.first.speaker.visit))
  missing: Text = if line.says == :i_remember {
    "live the other side of that meeting"
  } else {
    "first meet {Guest.all[line.listener.guest].short_name}"
  }

  "{life.guest.short_name} says “{line.says.words}” in {now}, but doesn't {missing} until {first}. Nobody remembers what hasn't happened yet."
}

fn explain_jump(paradox: BadJump, life: Life, order: [Int]) -> Text {
  who = life.guest.short_name
  (before, after) = (life.letter(order[paradox.position - 1]), life.letter(order[paradox.position]))
  unchanged = "Nothing changes inside a time machine."
  match paradox.objection {
    :walked_home => "{who} walks home at the end of {before}, so {after} can't come after it."
    :mark_vanished(mark) =>
      "{who} leaves {before} with {mark.noun}, but starts {after} without. Marks never come off."
    :hair_grew => "{who}'s hair is longer at the start of {after} than at the end of {before}. It doesn't grow back."
    :mark_appeared(mark) =>
      "{who} starts {after} with {mark.noun}, but leaves {before} without. {unchanged}"
    :hair_shrank =>
      "{who}'s hair is shorter at the start of {after} than at the end of {before}. {unchanged}"
    :hat_changed(from, to) => "{who} leaves {before} with {hat_noun(from)}, but starts {after} with {hat_noun(to)}. {unchanged}"
  }
}

fn hat_noun(hat: Hat?) -> Text { hat?.noun else "no hat" }
