// Where and when two copies meet. `find` only proposes, and `Party.of` decides.
import ./house { Blackout, Minute, Place, Room }
import ./lines { Line, Phrase, phrase_after }
import ./visit { Appearance, Stop, Visit }

pub const shortest = 12
pub const side_by_side = 3

pub data Side { who: Appearance, place: Place, says: Phrase }

// It's over as the minute `until` begins. The sides go by place, and so owe nothing to age.
pub data Meeting { from: Minute, until: Minute, left: Side, right: Side }

pub fn Meeting.room(self) -> Room { house.room_at(@left.place) }
pub fn Meeting.is_on_at(self, minute: Int) -> Bool { @from <= minute < @until }
pub fn Meeting.has(self, who: Appearance) -> Bool { @left.who == who or @right.who == who }

pub fn Meeting.has_guest(self, guest: Int) -> Bool {
  @left.who.guest == guest or @right.who.guest == guest
}

// This copy's side, and then the other's.
pub fn Meeting.sides_for(self, who: Appearance) -> (Side, Side) {
  if @left.who == who { (@left, @right) } else { (@right, @left) }
}

// `index` is this meeting's position among the party's.
pub fn Meeting.line(self, index: Int, speaker: Side, listener: Side) -> Line {
  Line {
    meeting: index,
    minute: @from,
    speaker: speaker.who,
    listener: listener.who,
    says: speaker.says,
  }
}

// All that one guest says. A meeting with themselves gives them two lines.
pub fn lines_of(guest: Int, meetings: [Meeting]) -> List<Line> {
  claim every i, meeting in meetings {
    (meeting.left.who.guest != guest or result.has(meeting.line(i, meeting.left, meeting.right)))
      and (meeting.right.who.guest != guest
        or result.has(meeting.line(i, meeting.right, meeting.left)))
  }

  claim every line in result {
    line.speaker.guest == guest
      and meetings.get(line.meeting) is some(meeting)
      and (line == meeting.line(line.meeting, meeting.left, meeting.right)
        or line == meeting.line(line.meeting, meeting.right, meeting.left))
  }

  var said = List<Line>()
  for i, meeting in meetings {
    if meeting.left.who.guest == guest { said.push(meeting.line(i, meeting.left, meeting.right)) }
    if meeting.right.who.guest == guest { said.push(meeting.line(i, meeting.right, meeting.left)) }
  }

  said
}

// The rules for meetings that don't depend on anyone's visits.
pub fn are_sound(meetings: [Meeting]) -> Bool {
  claim result == every i, meeting in meetings {
    meeting.is_sound_among(meetings) and every j in 0..i { meeting.can_come_after(meetings[j]) }
  }

  for i, meeting in meetings {
    if not meeting.is_sound_among(meetings) { return false }
    if not meetings[..i].all(earlier => meeting.can_come_after(earlier)) { return false }
  }

  true
}

fn Meeting.is_sound_among(self, meetings: [Meeting]) -> Bool {
  @until - @from >= shortest
    and @right.place - @left.place == side_by_side
    and house.room_at(@right.place) == @room()
    and speaks_truly(@left, @right.who, @from, meetings)
    and speaks_truly(@right, @left.who, @from, meetings)
}

// Meetings are listed by the clock, and no copy is in two at once.
fn Meeting.can_come_after(self, earlier: Meeting) -> Bool {
  earlier.from <= @from
    and (earlier.until <= @from or not (@has(earlier.left.who) or @has(earlier.right.who)))
}

// This goes by the night as it was really lived, and shares nothing with what chose the words.
fn speaks_truly(side: Side, to: Appearance, minute: Int, meetings: [Meeting]) -> Bool {
  me = side.who
  has_met = meetings.any(other => {
    is_in_the_past(other.left.who, other.from, me, minute) and other.right.who.guest == to.guest
      or is_in_the_past(other.right.who, other.from, me, minute)
        and other.left.who.guest == to.guest
  })

  match side.says {
    :is_that_me => to.guest == me.guest and me.visit < to.visit
    :i_remember => to.guest == me.guest and me.visit > to.visit
    :hello => to.guest != me.guest and not has_met
    :you_again => to.guest != me.guest and has_met
  }
}

// Whether `who` at one minute is a younger self of `me` at another.
fn is_in_the_past(who: Appearance, then: Int, me: Appearance, now: Int) -> Bool {
  who.guest == me.guest and (who.visit < me.visit or (who.visit == me.visit and then < now))
}

// Any two copies meet who mingle side by side, in the light, for long enough. `nights` has each
// guest's visits as they were lived, and the meetings come by the clock, and then from the left.
pub fn find(nights: [List<Visit>], blackouts: [Blackout]) -> List<Meeting> {
  var minglers = List<(Appearance, Stop)>()
  for guest, night in nights {
    for index, visit in night {
      minglers.push((Appearance { guest, visit: index }, visit.mingling()))
    }
  }

  var found = minglers.flat_map(left => minglers.filter_map(right => meet(left, right, blackouts)))
  found.sort_by(meeting => (meeting.from, meeting.left.place))
  for guest in 0..nights.size { put_words_in(edit found, guest) }
  found
}

// The words depend on each guest's other meetings, so `put_words_in` sets them afterward.
fn meet(left: (Appearance, Stop), right: (Appearance, Stop), blackouts: [Blackout]) -> Meeting? {
  if right.1.place - left.1.place != side_by_side { return none }
  (from, until) = (max(left.1.from, right.1.from), min(left.1.until, right.1.until))
  room = house.room_at(left.1.place)
  if until - from < shortest or house.room_at(right.1.place) != room { return none }
  for minute in from..until {
    if house.is_dark(blackouts, room, minute) { return none }
  }

  Meeting {
    from,
    until,
    left: Side { who: left.0, place: left.1.place, says: :hello },
    right: Side { who: right.0, place: right.1.place, says: :hello },
  }
}

fn put_words_in(edit meetings: List<Meeting>, guest: Int) {
  said = lines_of(guest, meetings)
  for line in said {
    edit meeting = meetings[line.meeting]
    edit side = if meeting.left.who == line.speaker { meeting.left } else { meeting.right }
    side.says = phrase_after(lines.lived_before(line), line, said)
  }
}
