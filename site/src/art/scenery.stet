// The walls, floors and roof of the house.
import ../rules/house { Room }
import ./furniture
import ./scale

// A cake whose candles have their moment is unlit until then, and afterward.
pub view Scenery(has_candles: Bool) {
  <g class="scenery" aria-hidden="true">
    <Patterns/>
    <rect width={scale.width} height={scale.height} fill="url(#night)"/>
    <rect width={scale.width} height="220" fill="url(#stars)"/>
    for room in Room.all key room {
      <g transform="translate({scale.left_of(room)} 0)">
        match room {
          :hall => <Indoors wall="#7fa99b" panel="#4f7a6f"><furniture.Hall/></Indoors>
          :parlor => <Indoors wall="#c98580" panel="#8f4f52"><furniture.Parlor/></Indoors>
          :dining => <Indoors wall="#ecc67f" panel="#b98645">
            <furniture.DiningRoom has_tiny_flames={not has_candles}/>
          </Indoors>
          :kitchen => <Indoors wall="#a9c8dc" panel="#6d93ad" is_tiled={true}>
            <furniture.Kitchen/>
          </Indoors>
          :garden => <furniture.Garden/>
        }
      </g>
    }
    <path d="M0 8 H1905 L1950 44 H0 Z" fill="url(#slates)"/>
    <path d="M0 44 H1950" stroke="#2b2033" stroke-width="8"/>
    for room in Room.all key room {
      <g transform="translate({scale.left_of(room)} 0)">
        <path d="M-26 46 H26 Q6 52 6 84 V324 H-6 V84 Q-6 52 -26 46" fill="#3d2b35"/>
        <text class="room-name" x="240" y="31">{room.title}</text>
      </g>
    }
  </g>
}

view Patterns() {
  <defs>
    <linearGradient id="night" x2="0" y2="1">
      <stop offset="0" stop-color="#171433"/>
      <stop offset="1" stop-color="#5d59a6"/>
    </linearGradient>
    <radialGradient id="lamplight">
      <stop offset="0" stop-color="#fff3c4" stop-opacity="0.6"/>
      <stop offset="1" stop-color="#fff3c4" stop-opacity="0"/>
    </radialGradient>
    <radialGradient id="candlelight">
      <stop offset="0" stop-color="#ffc247" stop-opacity="0.75"/>
      <stop offset="0.45" stop-color="#f2762e" stop-opacity="0.33"/>
      <stop offset="1" stop-color="#d6453d" stop-opacity="0"/>
    </radialGradient>
    <pattern id="stars" width="170" height="110" patternUnits="userSpaceOnUse">
      <path
        d="M20 18h0M95 40h0M140 12h0M55 82h0M150 90h0"
        stroke="#fff6d8"
        stroke-width="2.5"
        stroke-linecap="round"
      />
    </pattern>
    <pattern id="wallpaper" width="40" height="44" patternUnits="userSpaceOnUse">
      <path d="M0 0h20v44h-20zM30 16l4 6l-4 6l-4-6z" fill="#fff" opacity="0.11"/>
    </pattern>
    <pattern id="boards" width="160" height="44" y="322" patternUnits="userSpaceOnUse">
      <rect width="160" height="44" fill="#c79c6c"/>
      <path d="M0 0h160M0 22h160M30 0v22M110 22v22" stroke="#ab8053" stroke-width="2"/>
    </pattern>
    <pattern id="tiles" width="80" height="44" y="322" patternUnits="userSpaceOnUse">
      <rect width="80" height="44" fill="#e9e2d0"/>
      <path d="M0 0h40v22h-40zM40 22h40v22h-40z" fill="#b5bcc0"/>
    </pattern>
    <pattern id="slates" width="24" height="12" y="8" patternUnits="userSpaceOnUse">
      <rect width="24" height="12" fill="#46334f"/>
      <path d="M0 2q12 16 24 0" fill="none" stroke="#392942" stroke-width="2"/>
    </pattern>
  </defs>
}

view Indoors(wall: Literal, panel: Literal, is_tiled: Bool = false, children: view()) {
  <rect y="44" width="481" height="280" fill={wall}/>
  <rect y="44" width="481" height="220" fill="url(#wallpaper)"/>
  <rect y="262" width="481" height="60" fill={panel}/>
  <path d="M0 262h480M0 318h480" stroke="#fbf0d9" stroke-width="7" opacity="0.7"/>
  <rect
    y="322"
    width="481"
    height="90"
    fill={if is_tiled { "url(#tiles)" } else { "url(#boards)" }}
  />
  <ellipse cx="240" cy="170" rx="235" ry="125" fill="url(#lamplight)"/>
  <Bunting/>
  children()
}

view Bunting() {
  <path d="M0 50 Q120 82 240 50 Q360 82 480 50" fill="none" stroke="#3d2b35" stroke-width="1.5"/>
  for i in 0..16 {
    along = (F64(i % 8) + 0.5) / 8.0
    <path
      class="flag-{i % 4}"
      d="M{15 + 30 * i} {50.0 + 64.0 * along * (1.0 - along)} m-9 0 h18 l-9 18 z"
    />
  }
}
