// What time it is in the house, and what's moving the clock and the camera.
import ./art/scale
import ./camera
import ./game
import ./rules/lists { positions }
import ./rules/meetings { Meeting }
import ./rules/opening
import ./rules/playhead { Jump, Playhead }
import ./rules/ticks { Seconds }
import ./rules/visit { Appearance }

var head = Playhead {}
pub var is_playing = false

pub live clock = @head.clock
pub live minute = @head.minute()
pub live mode = @head.mode
pub live subject = @head.subject()
pub live present = game.party.present_at(@minute)

// The visit through whose eyes the night is being seen.
pub live viewpoint: Appearance? = if @mode is :reliving(who) { who } else { none }

live relived_guest: Int? = if @mode is :jumping(jump) { jump.from.guest } else { @viewpoint?.guest }

// This leaves out those who have their photo, so that it changes if the album is emptied.
live seen_leaving = @present.filter(who => {
  game.party.is_about_to_go(who, @minute)
    and camera.shows(x_of(who))
    and not game.all_notes[who.guest].has_watched(who.visit)
})

live meetings_in_view = positions(game.party.meetings.size).filter(index => {
  meeting = game.party.meetings[index]
  meeting.is_on_at(@minute)
    and camera.shows(x_of(meeting.left.who))
    and camera.shows(x_of(meeting.right.who))
})

pub fn x_of(who: Appearance) -> F64 { scale.x_at(game.party.visit(who), @clock) }

// At a meeting the camera looks between the two, so that both bubbles fit on a phone.
fn focus_on(who: Appearance) -> F64 {
  game.party.meeting_of(who, @minute).map(scale.middle_of) else x_of(who)
}

pub fn x_in_flight(jump: Jump) -> F64 {
  (from, to) = (game.party.visit(jump.from), game.party.visit(jump.to()))
  jump.blend(scale.x_of(from.place_at(from.end())), scale.x_of(to.place_at(to.start())))
}

task run_clock {
  run while @is_playing

  var last_frame = await Window.next_frame()
  loop {
    now = await Window.next_frame()
    advance(max(now - last_frame, 0.0) / 1000.0)
    last_frame = now
  }
}

task photograph_departures {
  restart on @seen_leaving

  for who in copy @seen_leaving { game.note_departure(who) }
}

// This doesn't follow the album, or a tab that was left on a meeting would undo starting over.
task find_meetings {
  run while not @meetings_in_view.is_empty()
  restart on @meetings_in_view, @minute, camera.left

  for meeting in copy @meetings_in_view {
    if not game.is_found(meeting) { game.note_meeting(meeting) }
  }
}

// Reliving shows the true order, and another tab can start the party over in the middle of it.
task relive_only_the_solved {
  run while @relived_guest is some(guest) and not game.all_notes[guest].is_settled

  stop()
}

fn advance(seconds: Seconds) {
  @head.play(seconds, game.party)
  if @subject is some(who) { camera.drift_toward(focus_on(who), seconds) }
  if @mode is :jumping(jump) { camera.look_at(x_in_flight(jump)) }
  if @head.is_finished(game.party) { @is_playing = false }
}

pub fn toggle() {
  if @head.is_finished(game.party) { let_go() }
  if @head.is_finished(game.party) { @head = Playhead {} }
  @is_playing = not @is_playing
}

pub fn set_clock(to: Int) {
  @is_playing = false
  @head.set_clock(to, game.party)
  if @subject is some(who) { camera.look_at(focus_on(who)) }
}

pub fn let_go() { @head.mode = :roaming }

pub fn stop() {
  let_go()
  @is_playing = false
}

// Goes along with a guest from this moment.
pub fn follow(who: Appearance) {
  game.choose_guest(who.guest)
  @head.mode = :following(who)
  @is_playing = true
}

// Plays a whole visit.
pub fn watch(who: Appearance) { play_from(Playhead.watching(who, game.party)) }

// Plays a guest's whole night, in the order in which they lived it.
pub fn relive(guest: Int) { play_from(Playhead.reliving(guest, game.party)) }

fn play_from(start: Playhead) {
  who = start.subject() else panic("it starts with a guest")
  game.choose_guest(who.guest)
  @head = start
  @is_playing = true
  camera.look_at(x_of(who))
  Window.scroll_into_view("house")
}

pub fn show_meeting(meeting: Meeting) {
  stop()
  set_clock(meeting.from)
  camera.look_at(scale.middle_of(meeting))
  Window.scroll_into_view("house")
}

pub fn show_opening_scene() {
  scene = opening.scene_of(game.party) else panic("every party has such a scene")
  stop()
  set_clock(scene.minute)
  camera.look_at(scale.x_of(scene.place))
}
