// What a guest thinks, while the viewer relives their night.
import ./narration { beat_at }
import ./rules/life { Guest }
import ./rules/look { Deed }
import ./rules/party { Appearance, Party }
import ./rules/playhead { Jump }
import ./words

pub fn thought(party: Party, who: Appearance, minute: Int) -> Text {
  if party.meeting_of(who, minute) is some(meeting) { return meeting.sides_for(who).0.says.words }

  visit = party.visit(who)
  match beat_at(visit, minute) {
    :arriving if who.visit == 0 => "So this is the party. My invitation comes next week."
    :arriving => "{words.time(visit.start())}, in {visit.room_at(visit.start()).noun}. Act natural."
    :mingling => small_talk(party, who)
    :doing(deed) => remark_on(deed)
    :leaving(:by_machine) => "I feel sure that I've missed something. Once more!"
    :leaving(:on_foot) => "That's enough of one evening. I'll walk home."
  }
}

pub fn thought_in_flight(party: Party, jump: Jump) -> Text {
  (from, to) = (party.visit(jump.from).end(), party.visit(jump.to()).start())
  "{if to < from { "Back" } else { "On" }} to {words.time(to)}!"
}

// A guest notices another copy of themselves in the same room. The line stays up until their next
// deed, so that copy has to be in the house for as long.
fn small_talk(party: Party, who: Appearance) -> Text {
  visit = party.visit(who)
  (pause, next) = (visit.stops[1], visit.stops[2])
  doubles = party.present_at(pause.from).filter(other => {
    other.guest == who.guest
      and other != who
      and party.visit(other).room_at(pause.moment()) == visit.room_at(pause.moment())
      and party.visit(other).is_here_at(next.moment())
  })

  match doubles.min_by(other => other.visit) {
    some(other) if other.visit < who.visit => "There's my younger self. No idea what's coming."
    some(_) => "Is that me over there? Whatever happens to me?"
    none => musing_of(party.lives[who.guest].guest)
  }
}

table musing_of(guest: Guest) -> Str {
  :mabel => "Hasn't the birthday boy grown! Or shrunk. I lose track."
  :otto  => "Stop me if I'm going to have told you this one."
  :pip   => "If I keep coming back, I can keep having cake."
  :ida   => "Parties will be better in my day."
  :zed   => "Strictly speaking, none of this is possible."
}

table remark_on(deed: Deed) -> Str {
  :mishap(:paint)    => "Who paints the hall on the day of a party?"
  :mishap(:plaster)  => "That cat remembers something I haven't done yet."
  :mishap(:soot)     => "The fire only needed a little poke."
  :mishap(:wine)     => "An excellent year. I shall be wearing it all night."
  :mishap(:icing)    => "I was only counting the candles."
  :mishap(:egg)      => "Of all people, I should have seen that egg coming."
  :mishap(:mud)      => "In my time, this puddle is a patio."
  :haircut(:cropped) => "I only asked it to even things up!"
  :haircut(_)        => "I thought that it made coffee."
  :borrow(_)         => "I'll have this hat back before it's missed. Possibly before it's taken."
  :hang_up(_)        => "Back on its peg, and nobody the wiser."
}
