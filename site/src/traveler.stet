// One copy of a guest, on the stage.
import ./art/figure { Figure }
import ./art/scale
import ./game
import ./playback
import ./rules/house { Blackout }
import ./rules/look { Deed }
import ./rules/playhead { Jump }
import ./rules/visit { Appearance, Visit }
import ./words

const beam_minutes = 4.0

pub view Traveler(who: Appearance) {
  live life = game.party.lives[who.guest]
  live visit = @life.visits[who.visit]
  live look = @visit.look_at(playback.minute)
  live is_walking = @visit.place_at(playback.minute) != @visit.place_at(playback.minute + 1)
  live stride = if @is_walking { 24.0 * (playback.clock * 2.2).sin() } else { 0.0 }
  live beam = beam_strength(@visit, playback.clock)

  // A guest knows what happens to them, even in the dark.
  live blackouts: List<Blackout> = if playback.viewpoint == who { [] } else { game.party.blackouts }
  live is_seen = @visit.is_lit_at(playback.minute, @blackouts)
  live deed = fresh_deed(@visit, playback.minute, @blackouts)
  live is_quiet = @deed is none and game.party.meeting_of(who, playback.minute) is none
  live condition = if @is_seen { words.describe(@look) } else { "too dark to see" }

  <g
    class="traveler {@life.guest.name}"
    role="img"
    aria-label="{words.name(@life, who.visit)}, in {@visit.room_at(playback.minute).noun}: {@condition}"
    transform="translate({scale.x_at(@visit, playback.clock).to_fixed(1)} {scale.floor})"
  >
    <ellipse rx="34" ry="7" opacity="0.2"/>
    if playback.subject == who { <ellipse class="halo" rx="46" ry="11"/> }
    if @beam > 0.0 { <Beam strength={@beam}/> }
    if @is_seen {
      <Figure
        guest={@life.guest}
        look={@look}
        stride={@stride}
        is_startled={@deed is some(:mishap(_) | :haircut(_))}
      />
      if @deed is some(deed) { <text class="noise" y="-206">{noise_of(deed)}</text> }
    } else {
      <Eyes/>
    }
    <circle class="cloth inked" cy="22" r="13"/>
    <text class="letter" y="28">{@life.letter(who.visit)}</text>
    if playback.viewpoint is some(me) and me.guest == who.guest and me != who and @is_quiet {
      <text class="noise other-self" y="-206">
        if who.visit < me.visit { "younger me" } else { "older me" }
      </text>
    }
  </g>
}

pub view TravelerInFlight(jump: Jump) {
  life = game.party.lives[jump.from.guest]
  lift = 160.0 * jump.progress * (1.0 - jump.progress)

  <g class="in-flight" transform="translate({playback.x_in_flight(jump)} {scale.floor - lift})">
    <Beam strength={1.0}/>
    <Figure guest={life.guest} look={life.visits[jump.from.visit].leaves_as()}/>
  </g>
}

view Eyes() {
  <rect x="-36" y="-170" width="72" height="170" fill="transparent"/>
  for x in [-10, 10] {
    <ellipse cx={x} cy="-133" rx="8" ry="10" fill="#fff"/>
    <circle cx={x + 2} cy="-132" r="3.5"/>
  }
}

view Beam(strength: F64) {
  <g class="beam" opacity={strength.to_fixed(2)}>
    <rect x="-50" y="-214" width="100" height="222" rx="46"/>
    for ring in 0..4 {
      <ellipse cy={-10.0 - F64(ring) * 60.0 * strength} rx="56" ry="10"/>
    }
  </g>
}

// The time machine's glow fades after an arrival, and builds up before a departure.
fn beam_strength(visit: Visit, clock: F64) -> F64 {
  since = clock - F64(visit.start())
  until = if visit.exit == :by_machine { F64(visit.end()) - clock } else { beam_minutes }
  (1.0 - min(since, until) / beam_minutes).clamp(0.0, 1.0)
}

// A deed that was done in the dark stays hidden when the lights come back.
fn fresh_deed(visit: Visit, minute: Int, blackouts: [Blackout]) -> Deed? {
  stop = try visit.stop_at(minute)
  if minute >= stop.moment() and visit.is_lit_at(stop.moment(), blackouts) {
    stop.deed
  } else {
    none
  }
}

table noise_of(deed: Deed) -> Str {
  :mishap(:paint)   => "Splosh!"
  :mishap(:plaster) => "Hiss!"
  :mishap(:soot)    => "Whoomph!"
  :mishap(:wine)    => "Slosh!"
  :mishap(:icing)   => "Splat!"
  :mishap(:egg)     => "Flop!"
  :mishap(:mud)     => "Squelch!"
  :haircut(_)       => "Snip!"
  :borrow(_)        => "Ooh!"
  :hang_up(_)       => "There."
}
