.mabel { --cloth: #b07ae8; --hair: #b8481f; --skin: #fbd5b5 }
.otto { --cloth: #45b87f; --hair: #8f5d34; --skin: #edb98d }
.pip { --cloth: #f58a3c; --hair: #f5d45c; --skin: #fcdcc4 }
.ida { --cloth: #f0667a; --hair: #eceaf4; --skin: #d39b6f }
.zed { --cloth: #d8d640; --hair: #2c5f8a; --skin: #b57c52 }
.host { --cloth: #59616e; --hair: #fff; --skin: #f3c7a5 }
.cloth { fill: var(--cloth) }
.hair { fill: var(--hair) }
.skin { fill: var(--skin) }
.traveler { cursor: pointer }
.halo { fill: #fff3c488; stroke: var(--gold); stroke-width: 4 }
.letter { fill: var(--ink); font: 700 17px var(--font-sans) }

svg .noise {
  fill: #fff;
  stroke: var(--ink);
  stroke-width: 6;
  stroke-linejoin: round;
  paint-order: stroke;
  font: italic 700 26px var(--font-heading);
}

.bubble { fill: #fff }
.bubble text { fill: var(--ink); font: 700 24px var(--font-heading) }
.beam rect { fill: #c4fbff; opacity: 0.6 }
.beam ellipse { fill: none; stroke: #3fe0f5; stroke-width: 4 }
.darkness rect { fill: #0b0920; opacity: 0.93 }
.darkness text { fill: #8d88b8; font: italic 19px var(--font-heading) }
.darkness .wish { fill: #ffdf8a; font-size: 25px; font-weight: 700 }
