// The whole party at a glance, with the rooms across and the hours down. A minute is one unit.
import ./art/scale
import ./camera
import ./game
import ./playback
import ./rules/house { Room }
import ./rules/life { Life }
import ./rules/meetings { Meeting }
import ./rules/visit { Visit }
import ./words

const width = 300.0
const room_width = width / F64(Room.all.size)
const left_margin = 32.0
const top_margin = 26.0
const full_width = left_margin + width + 4.0
const full_height = top_margin + F64(house.evening) + 8.0

fn across(house_x: F64) -> F64 { house_x * width / scale.width }
fn point(place: Int, minute: Int) -> Text { "{across(scale.x_of(place))} {minute}" }
fn arrival_of(visit: Visit) -> Text { point(visit.place_at(visit.start()), visit.start()) }
fn departure_of(visit: Visit) -> Text { point(visit.place_at(visit.end()), visit.end()) }

fn route_of(visit: Visit) -> Text {
  visit.stops
    .map(stop => "{point(stop.place, stop.from)} {point(stop.place, stop.until)}")
    .join(" ")
}

pub view Chart() {
  // The pointer that's steering. Any other finger is ignored.
  var holder: Int? = none

  fn release(event: PointerEvent) {
    if @holder == event.id { @holder = none }
  }

  <figure class="chart">
    <svg
      viewBox="{-left_margin} {-top_margin} {full_width} {full_height}"
      role="img"
      aria-label="A chart of where each guest is, all evening"
      on.pointerdown={
        if event.button == 0 and @holder is none { @holder = event.id }
        if @holder == event.id { go_to(event) }
      }
      on.pointermove={if @holder == event.id { go_to(event) }}
      on.pointerup={release(event)}
      on.pointercancel={release(event)}
    >
      <Grid/>
      for i, meeting in game.party.meetings key i {
        if game.is_found(i) { <FoundMeeting meeting={meeting}/> }
      }
      <Routes life={game.chosen_life} shows_jumps={game.chosen_notes.is_settled}/>
      if game.party.has_candles() { <Flame/> }
      <Now/>
    </svg>
    <figcaption>
      "{game.chosen_life.guest.short_name}'s visits. Drag to any room and hour."
    </figcaption>
  </figure>
}

fn go_to(event: PointerEvent) {
  units_per_pixel = full_width / event.width
  playback.stop()
  playback.set_clock(
    (event.y * units_per_pixel - top_margin).round().to_int_clamped(0, house.evening)
  )
  camera.look_at((event.x * units_per_pixel - left_margin) / width * scale.width)
}

view Grid() {
  for room in Room.all key room {
    x = across(scale.left_of(room))
    <rect class="lane" x={x + 0.5} width={room_width - 1.0} height={house.evening}/>
    <text x={x + room_width / 2.0} y="-12">{room.title}</text>
  }
  for i, blackout in game.party.blackouts key i {
    <rect
      class="blackout"
      x={across(scale.left_of(blackout.room))}
      y={blackout.from}
      width={room_width}
      height={blackout.until - blackout.from}
    />
  }
  for hour in 0..=house.evening / 60 {
    <path class="hour" d="M0 {hour * 60} h{width}"/>
    <text x="-17" y={hour * 60 + 3}>{words.time(hour * 60)}</text>
  }
}

// It tells the candles from a fuse. No guest arrives where the host stands, so it covers no letter.
view Flame() {
  minute = (house.candle_time.from + house.candle_time.until) / 2

  <g class="chart-flame" transform="translate({point(house.hosts_place, minute)})">
    <path
      d="M0-8c1 4 4.5 6 4.5 11a4.5 4.5 0 0 1-9 0c0-4 3.5-6 4.5-11z"
      fill="#ff9a2e"
      stroke="#07061a"
    />
    <path d="M0-1c1 2 2 3 2 4.5a2 2 0 0 1-4 0c0-1.5 1-2.5 2-4.5z" fill="#fff3c4"/>
  </g>
}

// A ring around both copies' paths, which is faint unless one of them is the chosen guest's.
view FoundMeeting(meeting: Meeting) {
  <rect
    class="meeting"
    class.faint={not meeting.has_guest(game.chosen_guest)}
    x={across(scale.middle_of(meeting)) - 11.0}
    y={meeting.from}
    width="22"
    height={meeting.until - meeting.from}
    rx="7"
  />
}

view Routes(life: Life, shows_jumps: Bool) {
  <g class="routes {life.guest.name}">
    for i in life.clock_order() {
      visit = life.visits[i]
      <polyline points={route_of(visit)}/>
      if shows_jumps and life.visits.get(i + 1) is some(next) {
        <path class="jump" d="M{departure_of(visit)} L{arrival_of(next)}"/>
      }
    }
    for i in life.clock_order() {
      <g transform="translate({arrival_of(life.visits[i])})">
        <circle class="cloth" r="7"/><text y="3.5">{life.letter(i)}</text>
      </g>
    }
  </g>
}

view Now() {
  <g class="now" transform="translate(0 {playback.clock.to_fixed(1)})">
    <path d="M0 0 h{width}"/>
    <rect x={across(camera.left)} y="-6" width={across(camera.width)} height="12" rx="6"/>
    for who in playback.present key who {
      <circle
        class="cloth {game.party.lives[who.guest].guest.name}"
        cx={across(playback.x_of(who))}
        r="3.5"
      />
    }
  </g>
}
