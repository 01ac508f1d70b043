// Everything in the house that changes with the clock.
import ./art/figure { Figure, Host }
import ./art/hats { Headgear }
import ./art/scale
import ./game
import ./playback
import ./rules/house { Room }
import ./rules/look { Deed, Hat }
import ./rules/party { Appearance, hats_on_peg }
import ./rules/visit { Visit }
import ./words

const beam_minutes = 4.0

live visits = game.party.visits()

// The subject is drawn last, so that nobody walks in front of them.
live back_to_front = playback.present.sorted_by(who => playback.subject == who)

pub view Crowd() {
  <HallClock/>
  for hat in Hat.all key hat { <Peg hat={hat}/> }
  <g transform="translate({scale.x_of(house.hosts_place)} {scale.floor - 22.0}) scale(0.92)">
    <Host/>
  </g>
  for room in Room.all key room {
    if house.is_dark(game.party.blackouts, room, playback.minute) { <Darkness room={room}/> }
  }
  for who in @back_to_front key who { <Traveler who={who}/> }
}

view HallClock() {
  <g class="inked" transform="translate(240 140)">
    <circle r="23" fill="#fffaf0"/>
    <path
      d="M0 0v-12"
      stroke-width="4"
      transform="rotate({(210.0 + playback.clock / 2.0).to_fixed(0)})"
    />
    <path d="M0 0v-19" transform="rotate({(playback.clock * 6.0).to_fixed(0)})"/>
  </g>
}

view Peg(hat: Hat) {
  <g class="inked peg" transform="translate({scale.x_of(house.peg_of(hat))} 146)">
    <path d="M-30 4h60v6h-60zM-6 10h12l-6 12z" fill="#7a4a2f"/>
    for i in 0..hats_on_peg(@visits, hat, playback.minute) {
      <g transform="translate({6 * i} {-22 * i}) rotate({10 * i}) scale(0.85)">
        <Headgear hat={hat}/>
      </g>
    }
  </g>
}

view Darkness(room: Room) {
  <g class="darkness" data-room={room.name} transform="translate({scale.left_of(room)} 0)">
    <rect y={if room == :garden { 0 } else { 44 }} width={scale.room_width} height={scale.height}/>
    <text x="240" y="110">"A fuse has blown"</text>
  </g>
}

view Traveler(who: Appearance) {
  live life = game.party.lives[who.guest]
  live visit = @life.visits[who.visit]
  live look = @visit.look_at(playback.minute)
  live is_lit = @visit.is_lit_at(playback.minute, game.party.blackouts)
  live deed = fresh_deed(@visit, playback.minute)
  live is_walking = @visit.place_at(playback.minute) != @visit.place_at(playback.minute + 1)
  live stride = if @is_walking { 24.0 * (playback.clock * 2.2).sin() } else { 0.0 }
  live beam = beam_strength(@visit, playback.clock)
  live condition = if @is_lit { words.describe(@look) } else { "too dark to see" }

  <g
    class="traveler {@life.guest.name}"
    role="img"
    aria-label="{words.name(@life, who.visit)}, in {@visit.room_at(playback.minute).noun}: {@condition}"
    transform="translate({scale.x_at(@visit, playback.clock).to_fixed(1)} {scale.floor})"
  >
    <ellipse rx="34" ry="7" opacity="0.2"/>
    if playback.subject == who { <ellipse class="halo" rx="46" ry="11"/> }
    if @beam > 0.0 { <Beam strength={@beam}/> }
    if @is_lit {
      <Figure
        guest={@life.guest}
        look={@look}
        stride={@stride}
        is_startled={@deed is some(:mishap(_) | :haircut(_))}
      />
      if @deed is some(deed) { <text class="noise" y="-206">{noise_of(deed)}</text> }
    } else {
      <Eyes/>
    }
    <circle class="cloth inked" cy="22" r="13"/>
    <text class="letter" y="28">{@life.letter(who.visit)}</text>
  </g>
}

view Eyes() {
  <rect x="-36" y="-170" width="72" height="170" fill="transparent"/>
  for x in [-10, 10] {
    <ellipse cx={x} cy="-133" rx="8" ry="10" fill="#fff"/>
    <circle cx={x + 2} cy="-132" r="3.5"/>
  }
}

view Beam(strength: F64) {
  <g class="beam" opacity={strength.to_fixed(2)}>
    <rect x="-50" y="-214" width="100" height="222" rx="46"/>
    for ring in 0..4 {
      <ellipse cy={-10.0 - F64(ring) * 60.0 * strength} rx="56" ry="10"/>
    }
  </g>
}

// The time machine's glow fades after an arrival, and builds up before a departure.
fn beam_strength(visit: Visit, clock: F64) -> F64 {
  since = clock - F64(visit.start())
  until = if visit.exit == :by_machine { F64(visit.end()) - clock } else { beam_minutes }
  (1.0 - min(since, until) / beam_minutes).clamp(0.0, 1.0)
}

fn fresh_deed(visit: Visit, minute: Int) -> Deed? {
  stop = try visit.stop_at(minute)
  if minute >= stop.moment() { stop.deed } else { none }
}

table noise_of(deed: Deed) -> Str {
  :mishap(:paint)   => "Splosh!"
  :mishap(:plaster) => "Hiss!"
  :mishap(:soot)    => "Whoomph!"
  :mishap(:wine)    => "Slosh!"
  :mishap(:icing)   => "Splat!"
  :mishap(:egg)     => "Flop!"
  :mishap(:mud)     => "Squelch!"
  :haircut(_)       => "Snip!"
  :borrow(_)        => "Ooh!"
  :hang_up(_)       => "There."
}
