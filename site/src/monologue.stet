// What a guest thinks, while the viewer relives their night.
import ./narration { beat_at }
import ./rules/life { Guest }
import ./rules/look { Deed }
import ./rules/party { Party }
import ./rules/playhead { Jump }
import ./rules/visit { Appearance, Visit }
import ./words

// The clock takes a second and a half over this many minutes.
const minutes_to_read = 12

pub fn thought(party: Party, who: Appearance, minute: Int) -> Text {
  if party.meeting_of(who, minute) is some(meeting) { return meeting.sides_for(who).0.says.words }

  match beat_at(party.visit(who), minute) {
    :arriving => first_thought(party, who)
    :mingling => small_talk(party, who, minute)
    :doing(deed) => remark_on(deed)
    :leaving(:by_machine) => "I feel sure that I've missed something. Once more!"
    :leaving(:on_foot) => "That's enough of one evening. I'll walk home."
  }
}

pub fn thought_in_flight(party: Party, jump: Jump) -> Text {
  (from, to) = (party.visit(jump.from).end(), party.visit(jump.to()).start())
  "{if to < from { "Back" } else { "On" }} to {words.time(to)}!"
}

fn first_thought(party: Party, who: Appearance) -> Text {
  if who.visit == 0 {
    return "So this is the party. My invitation comes next week."
  }

  visit = party.visit(who)
  "{words.time(visit.start())}, in {visit.room_at(visit.start()).noun}. Act natural."
}

fn small_talk(party: Party, who: Appearance, minute: Int) -> Text {
  musing = musing_of(party.lives[who.guest].guest)
  joke = joke_of(party, who) else return musing
  if minute < joke.from {
    has_time_to_muse = joke.from - party.visit(who).mingling().from >= minutes_to_read
    return if has_time_to_muse { musing } else { first_thought(party, who) }
  }

  // These stay up until the guest's first deed, and so have to be true once the two have parted.
  if joke.is_about_younger {
    "I saw my younger self. No idea what's coming."
  } else {
    "Was that me I saw? Whatever happens to me?"
  }
}

type Joke { is_about_younger: Bool, from: Int }

// A guest jokes about a copy of themselves who's in the room while they mingle, and who stays at
// the party until their first deed. The joke waits until the two have shared a lit room, and
// there's time to read it before a meeting or that deed. Of several copies, it's the youngest.
fn joke_of(party: Party, who: Appearance) -> Joke? {
  visit = party.visit(who)
  (mingling, deed) = (visit.mingling(), visit.first_deed())
  for index, double in party.lives[who.guest].visits {
    is_staying = double.is_here_at(mingling.from) and double.is_here_at(deed.moment())
    if index == who.visit or not (is_staying and share_a_room(visit, double, mingling.moment())) {
      continue
    }

    var has_seen = false
    for minute in visit.start()..=deed.moment() - minutes_to_read {
      has_seen = has_seen
        or (share_a_room(visit, double, minute) and visit.is_lit_at(minute, party.blackouts))
      if has_seen and minute >= mingling.from and not is_cut_short(party, who, minute) {
        return Joke { is_about_younger: index < who.visit, from: minute }
      }
    }
  }

  none
}

fn share_a_room(visit: Visit, double: Visit, minute: Int) -> Bool {
  double.is_here_at(minute) and double.room_at(minute) == visit.room_at(minute)
}

// Whether a meeting would interrupt a thought that began at this minute.
fn is_cut_short(party: Party, who: Appearance, minute: Int) -> Bool {
  party.meetings.any(meeting => {
    meeting.has(who) and meeting.from < minute + minutes_to_read and minute < meeting.until
  })
}

table musing_of(guest: Guest) -> Str {
  :mabel => "Hasn't the birthday boy grown! Or shrunk. I lose track."
  :otto  => "Stop me if I'm going to have told you this one."
  :pip   => "If I keep coming back, I can keep having cake."
  :ida   => "Parties will be better in my day."
  :zed   => "Strictly speaking, none of this is possible."
}

table remark_on(deed: Deed) -> Str {
  :mishap(:paint)    => "Who paints the hall on the day of a party?"
  :mishap(:plaster)  => "That cat remembers something I haven't done yet."
  :mishap(:soot)     => "The fire only needed a little poke."
  :mishap(:wine)     => "An excellent year. I shall be wearing it all night."
  :mishap(:icing)    => "I was only counting the candles."
  :mishap(:egg)      => "Of all people, I should have seen that egg coming."
  :mishap(:mud)      => "In my time, this puddle is a patio."
  :haircut(:cropped) => "I only asked it to even things up!"
  :haircut(_)        => "I thought that it made coffee."
  :borrow(_)         => "I'll have this hat back before it's missed. Possibly before it's taken."
  :hang_up(_)        => "Back on its peg, and nobody the wiser."
}
