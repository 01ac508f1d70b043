// Everything in the house that changes with the clock.
import ./art/figure { Host }
import ./art/furniture { CandlelitCake }
import ./art/hats { Headgear }
import ./art/scale
import ./bubbles { Bubbles }
import ./game
import ./playback
import ./rules/house { Cause, Room }
import ./rules/look { Hat }
import ./rules/party { hats_on_peg }
import ./rules/visit { Appearance }
import ./traveler { Traveler, TravelerInFlight }

live visits = game.party.visits()

// The subject is drawn last, so that nobody walks in front of them.
live back_to_front = playback.present.sorted_by(who => playback.subject == who)

// The guest who's drawn on top at this point of the house, or else one who was just missed.
pub fn guest_at(x: F64, y: F64) -> Appearance? {
  if y <= scale.floor - 205.0 { return none }

  // Below their feet, there's only a guest's letter.
  half_width = if y > scale.floor + 8.0 { 14.0 } else { 31.0 }
  near = @back_to_front.filter(who => distance(who, x) < 48.0)
  near.last_where(who => distance(who, x) < half_width) else near.min_by(who => distance(who, x))
}

fn distance(who: Appearance, x: F64) -> F64 { (playback.x_of(who) - x).abs() }

fn is_dark(room: Room) -> Bool { house.is_dark(game.party.blackouts, room, playback.minute) }

pub view Crowd() {
  <HallClock/>
  for hat in Hat.all key hat {
    // The darkness isn't opaque, and a peg would show who had changed hats in it.
    if not is_dark(house.room_at(house.peg_of(hat))) { <Peg hat={hat}/> }
  }
  <g transform="translate({scale.x_of(house.hosts_place)} {scale.floor - 22.0}) scale(0.92)">
    <Host/>
  </g>
  for room in Room.all key room {
    if house.cause_of_dark(game.party.blackouts, room, playback.minute) is some(cause) {
      <Darkness room={room} cause={cause}/>
    }
  }
  for who in @back_to_front key who { <Traveler who={who}/> }
  if playback.viewpoint is some(me) { <Spotlight x={playback.x_of(me)} color="#171433"/> }
  if playback.mode is :jumping(jump) {
    <Spotlight x={playback.x_in_flight(jump)} color="#0a6f96"/>
    <TravelerInFlight jump={jump}/>
  }
  for meeting in game.party.meetings key meeting {
    if meeting.is_on_at(playback.minute) { <Bubbles meeting={meeting}/> }
  }
}

view Spotlight(x: F64, color: Literal) {
  <radialGradient id="spotlight" gradientUnits="userSpaceOnUse" cx={x.to_fixed(0)} cy="260" r="560">
    <stop offset="0.25" stop-color={color} stop-opacity="0"/>
    <stop offset="1" stop-color={color} stop-opacity="0.75"/>
  </radialGradient>
  <rect width={scale.width} height={scale.height} fill="url(#spotlight)" pointer-events="none"/>
}

view HallClock() {
  <g class="inked" transform="translate(240 140)">
    <circle r="23" fill="#fffaf0"/>
    <path
      d="M0 0v-12"
      stroke-width="4"
      transform="rotate({(210.0 + playback.clock / 2.0).to_fixed(0)})"
    />
    <path d="M0 0v-19" transform="rotate({(playback.clock * 6.0).to_fixed(0)})"/>
  </g>
}

view Peg(hat: Hat) {
  <g class="inked peg" transform="translate({scale.x_of(house.peg_of(hat))} 146)">
    <path d="M-30 4h60v6h-60zM-6 10h12l-6 12z" fill="#7a4a2f"/>
    for i in 0..hats_on_peg(@visits, hat, playback.minute) {
      <g transform="translate({6 * i} {-22 * i}) rotate({10 * i}) scale(0.85)">
        <Headgear hat={hat}/>
      </g>
    }
  </g>
}

view Darkness(room: Room, cause: Cause) {
  <g class="darkness" data-room={room.name} transform="translate({scale.left_of(room)} 0)">
    <rect y={if room == :garden { 0 } else { 44 }} width={scale.room_width} height={scale.height}/>
    if cause == :candles { <CandlelitCake/> }
    // This is below the signs on the walls and the words over people's heads, and above their eyes.
    <text class.wish={cause == :candles} x="240" y="196">{notice_of(cause)}</text>
  </g>
}

table notice_of(cause: Cause) -> Str {
  :fuse    => "A fuse has blown"
  :candles => "Make a wish!"
}
