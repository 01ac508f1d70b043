// What's in each room. A room is 480 wide, and each hazard is drawn at the place that
// rules/house.stet gives it.

pub view Hall() {
  <g class="inked">
    <path d="M110 340h250l22 44h-294z" fill="#b5524f" stroke="#f0d9a8" stroke-width="4"/>
    // The front door.
    <path d="M12 322v-160a40 40 0 0 1 80 0v160z" fill="#27496d"/>
    <path d="M24 166a28 28 0 0 1 56 0zM52 166v-28" fill="#ffe9a6"/>
    <path d="M25 182h54v50h-54zM25 256h54v52h-54z" fill="#315a85"/>
    <circle cx="82" cy="244" r="4" fill="#f2c14e"/>
    // The case of the clock, whose hands are drawn with the things that move.
    <path d="M218 322v-150h-8v-50q30-34 60 0v50h-8v150z" fill="#7a4a2f"/>
    <rect x="228" y="184" width="24" height="90" rx="12" fill="#46291d"/>
    <path d="M240 186v62" stroke="#f2c14e"/>
    <circle cx="240" cy="254" r="8" fill="#f2c14e"/>
    // Wet paint.
    <path d="M392 96h78v150h-20v14h-16v-26h-22v10h-20z" fill="#2f8cf0" stroke="none"/>
    <path
      d="M400 326l26-166h14l26 166M420 200h26M414 240h38M408 280h50"
      fill="none"
      stroke="#e6cf9f"
      stroke-width="6"
    />
    <path d="M418 128h30l-3 29h-24z" fill="#d5d9df"/>
    <path d="M418 128h30l-1 9q-5 14-9 0q-8 6-19 0z" fill="#1668d6"/>
  </g>
}

pub view Parlor() {
  <g class="inked">
    <ellipse cx="240" cy="362" rx="170" ry="24" fill="#5b8a8c" stroke="#f0d9a8" stroke-width="4"/>
    // The cat, on its stand.
    <path d="M70 236h12v80l16 10h-44l16-10zM50 228h52v8h-52z" fill="#7a4a2f"/>
    <path class="tail" d="M92 222q22 6 12 36" fill="none" stroke="#34303f" stroke-width="6"/>
    <path d="M58 228q-2-22 8-30q-9-8-6-26l10 7h10l10-7q3 18-5 26q14 10 11 30z" fill="#34303f"/>
    <path d="M66 187l6 2M84 187l-6 2" stroke="#d9f26a" stroke-width="3"/>
    // The fireplace.
    <path d="M186 322v-108h108v108z" fill="#e8dcc8"/>
    <path d="M178 204h124v12h-124z" fill="#7a4a2f"/>
    <path d="M204 322v-58q36-40 72 0v58z" fill="#2b2033"/>
    <g class="flame" stroke="none">
      <path d="M216 320q-8-24 10-40q2 14 8 14q-4-20 10-34q2 22 14 30q12 14 6 30z" fill="#f2762e"/>
      <path d="M230 320q-4-14 12-28q14 16 10 28z" fill="#ffd45e"/>
    </g>
    <rect x="204" y="106" width="72" height="82" fill="#30476b" stroke="#d9a83c" stroke-width="7"/>
    <path d="M226 124h28l-28 46h28z" fill="#f0d9a8"/>
    <Pane x={310}/>
    // An armchair.
    <path d="M350 300v-48q40-28 80 0v48z" fill="#6c8f5d"/>
    <path d="M338 324v-44q10-12 20 0v14h64v-14q10-12 20 0v44z" fill="#5a7c4d"/>
  </g>
}

pub view DiningRoom(has_tiny_flames: Bool) {
  <g class="inked">
    <path d="M110 68v32M370 68v32"/>
    <path d="M96 98h288l-10 19l10 19h-288l10-19z" fill="#fffaf0"/>
    <text class="banner" x="240" y="123" textLength="250" lengthAdjust="spacingAndGlyphs">
      "WELCOME, TIME TRAVELERS"
    </text>
    <SideTable x={84}/>
    <SideTable x={296}/>
    // The wine.
    <path d="M94 264v-32l6-10v-16h7v16l6 10v32z" fill="#3f5d3a"/>
    <path d="M122 234h54q0 24-20 26l6 4h-26l6-4q-20-2-20-26z" fill="#a3143c"/>
    <Cake/>
    if has_tiny_flames {
      <path class="flame" d="M339 174v-3M348 174v-3M357 174v-3" stroke="#f2762e" stroke-width="5"/>
    }
  </g>
}

view Cake(sponge: Literal = "#fff1dc", icing: Literal = "#ff86bd") {
  <path d="M308 264v-28h80v28zM320 236v-24h56v24zM332 212v-20h32v20z" fill={sponge}/>
  <path
    d="M308 236h80v6q-10 14-20 0q-10 14-20 0q-10 14-20 0q-10 14-20 0zM320 212h56v5q-9 12-19 0q-9 12-18 0q-10 12-19 0zM332 192h32v4q-8 10-16 0q-8 10-16 0z"
    fill={icing}
  />
  <path d="M339 191v-12M348 191v-12M357 191v-12" stroke="#4d7fd1" stroke-width="3"/>
}

// This goes over the darkness. The glow is painted on, so it uncovers nothing that's behind it.
pub view CandlelitCake() {
  <g class="candlelight" role="img" aria-label="The birthday cake, with its candles glowing">
    <circle class="glow" cx="348" cy="186" r="128" fill="url(#candlelight)"/>
    <g class="inked"><Cake sponge="#e9a552" icing="#f2647f"/></g>
    for x in [339, 348, 357] {
      <g transform="translate({x} 178)">
        <circle cy="-10" r="24" fill="url(#lamplight)"/>
        <g class="flame">
          <path d="M0 0c-7-1-6-10 0-22c6 12 7 21 0 22z" fill="#ffb02e"/>
          <path d="M0 0c-4-1-3-6 0-13c3 7 4 12 0 13z" fill="#fffbe0"/>
        </g>
      </g>
    }
    for (x, y, size) in [
      (304, 160, 1.0), (324, 142, 0.6), (378, 144, 0.8), (398, 176, 1.1), (412, 208, 0.6),
    ]
        key x {
      <path
        d="M0-7q1 6 7 7q-6 1-7 7q-1-6-7-7q6-1 7-7z"
        fill="#ffdf8a"
        transform="translate({x} {y}) scale({size})"
      />
    }
  </g>
}

view SideTable(x: Int) {
  <path d="M{x + 14} 290v36m72 0v-36" stroke="#5e3824" stroke-width="7"/>
  <path d="M{x} 264h100v26q-12 12-25 0q-12 12-25 0q-12 12-25 0q-12 12-25 0z" fill="#fffaf0"/>
}

pub view Kitchen() {
  <g class="inked">
    <rect x="18" y="168" width="66" height="156" rx="12" fill="#d9efe4"/>
    <path d="M18 220h66M72 190v18M72 232v26"/>
    // The stove, with an egg in the air.
    <path d="M126 84h36v40l28 28h-92l28-28z" fill="#c47a4a"/>
    <rect x="96" y="250" width="104" height="74" rx="4" fill="#f4ead6"/>
    <rect x="112" y="276" width="72" height="36" rx="5" fill="#5b4650"/>
    <path d="M116 263h0M137 263h0M159 263h0M180 263h0" stroke-width="7"/>
    <path d="M158 238h40l-5 11h-30zM198 239l22-6" fill="#34303f" stroke-width="4"/>
    <g class="tossed">
      <ellipse cx="178" cy="230" rx="14" ry="6" fill="#fff"/>
      <ellipse cx="178" cy="228" rx="5" ry="4" fill="#ffc21a" stroke="none"/>
    </g>
    // The machine that cuts hair.
    <path
      d="M336 48v52M310 136l-22 26l12 22M362 136l22 26l-12 22"
      fill="none"
      stroke="#59616e"
      stroke-width="6"
    />
    <rect x="288" y="100" width="96" height="38" rx="10" fill="#d6453d"/>
    <text class="brand-plate" x="336" y="124" textLength="80" lengthAdjust="spacingAndGlyphs">
      "Trim-o-matic"
    </text>
    <path d="M296 180l18 24M296 196l26-4" stroke="#f4f6f8" stroke-width="4"/>
    <path d="M378 180l-16 22m14-19l-7-5m3 10l-7-5m3 10l-7-5m3 10l-7-5" stroke-width="3"/>
    <Pane x={400}/>
    <path d="M392 258h78v66h-78zM431 266v58M388 252h86v12h-86z" fill="#f4ead6"/>
    <path d="M414 252v-16h22v16zM436 240q12 3 0 8" fill="#d6453d"/>
  </g>
}

view Pane(x: Int) {
  <rect x={x} y="112" width="62" height="92" fill="#26235a" stroke="#fbf0d9" stroke-width="5"/>
  <path d="M{x + 31} 112v92m-31-46h62m-48-28h0m34 12h0m-4 38h0" stroke="#fbf0d9" stroke-width="3"/>
}

pub view Garden() {
  <circle cx="392" cy="84" r="80" fill="url(#lamplight)"/>
  <circle cx="392" cy="84" r="27" fill="#fff6d8"/>
  <path d="M0 270q70-60 150-20q90-60 180-10q80-40 150 0v90h-480z" fill="#31485e"/>
  <rect y="318" width="480" height="94" fill="#79a86b"/>
  <g class="inked">
    <path d="M0 280h390M0 306h390" stroke="#b9bcd6" stroke-width="5"/>
    for i in 0..16 {
      <path d="M{12 + 24 * i} 322v-54l7-9l7 9v54z" fill="#d5d7ea" stroke="none"/>
    }
    // The tree, which has a peg in it.
    <path d="M120 326q14-90 6-240h36q-8 150 8 240z" fill="#6b4630"/>
    <path
      d="M70 96q-44-20-10-54q4-40 56-30q34-22 66 2q56-4 50 36q24 40-26 48q-70 16-136-2z"
      fill="#3f7d56"
    />
    // The gate.
    <path d="M394 326v-130a38 38 0 0 1 76 0v130" fill="none" stroke="#3f7d56" stroke-width="13"/>
    <path
      d="M394 230h0M398 180h0M432 158h0M466 182h0M470 240h0"
      stroke="#ff86bd"
      stroke-width="10"
    />
    <path
      d="M402 268h60M402 314h60M410 322v-66M425 322v-74M440 322v-74M455 322v-66"
      stroke="#f4f6f8"
      stroke-width="4"
    />
    // The puddle.
    <path d="M184 366q-6-16 30-16q24-10 54 0q40 2 28 18q4 14-44 14q-62 4-68-16z" fill="#5c3a1e"/>
    <path d="M160 104q120 76 250 62" fill="none"/>
  </g>
  for (x, y) in [(205, 137), (255, 157), (305, 170), (355, 176)] key x {
    <circle cx={x} cy={y} r="34" fill="url(#lamplight)"/>
    <circle cx={x} cy={y} r="8" fill="#ffdf8a"/>
  }
}
