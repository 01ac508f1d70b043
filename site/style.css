@import "stet/look";

@palette { color: #f2c14e }

:root {
  --font-heading: "Iowan Old Style", "Palatino Linotype", Georgia, "Liberation Serif", serif;
  --night: #171433;
  --dusk: #252149;
  --haze: #b9b4dc;
  --ink: #2b2033;
  --paper: #fbf3e0;
  --gold: #f2c14e;
}

body { background: var(--night) }
main { min-height: 100dvh; background: var(--night); color: var(--paper) }

.masthead { display: flex; flex-wrap: wrap; align-items: center; gap: 4px 16px; padding: 8px 20px }
.masthead h1 { margin: 0; font-size: 1.6rem; font-style: italic; color: var(--gold) }
.masthead p { flex: 1; margin: 0; color: var(--haze); font-size: 0.85rem }

.masthead button { background: #38336b }
.masthead button:hover { background: #4b4589 }

@media (max-width: 980px) {
  .masthead { gap: 4px 8px; padding-inline: 12px }
  .masthead h1 { margin-right: auto }
  .masthead p { flex-basis: 100%; order: 1 }
}

/* The house */

.stage { position: relative; overflow: hidden; user-select: none }
#house { display: block; width: 100%; height: 100%; cursor: grab; touch-action: pan-y }
#house:active { cursor: grabbing }
.slide { position: absolute; top: 26%; border: 0; border-radius: 50%; background: #171433cc; color: var(--paper) }
.slide.left { left: 8px }
.slide.right { right: 8px }
.slide:disabled { opacity: 0.15 }
.caption { position: absolute; top: 10px; left: 50%; translate: -50%; display: flex; align-items: center; gap: 8px; width: max-content; max-width: calc(100% - 16px); padding: 5px 6px 5px 18px; border-radius: 20px; background: var(--paper); color: var(--ink); box-shadow: 0 2px 12px #0008 }
.caption small { flex: none; padding-left: 10px; border-left: 1px solid #d5cab4; color: #5d5266; font-size: 0.7rem; line-height: 1.2 }
.caption b { display: block; font-size: 0.85rem; font-variant-numeric: tabular-nums }
.caption p { margin: 0; font: italic 1.15rem/1.2 var(--font-heading) }

.inked { stroke: var(--ink); stroke-width: 2; stroke-linejoin: round; stroke-linecap: round }
svg text { stroke: none; text-anchor: middle }
.room-name { fill: var(--paper); font: 600 15px var(--font-heading); letter-spacing: 3px; text-transform: uppercase }
.banner { fill: #b3343f; font: 700 17px var(--font-heading) }
.brand-plate { fill: #fff; font: italic 700 15px var(--font-heading) }
.flag-0 { fill: #e0524d; background: #e0524d }
.flag-1 { fill: #fff3d1; background: #fff3d1 }
.flag-2 { fill: #3f7fc4; background: #3f7fc4 }
.flag-3 { fill: #f2a93b; background: #f2a93b }

@media (prefers-reduced-motion: no-preference) {
  .flame, .tail, .tossed { transform-box: fill-box }
  .flame { transform-origin: bottom; animation: flicker 0.5s infinite alternate ease-in-out }
  .tail { animation: swish 1.4s infinite alternate ease-in-out }
  .photo svg { animation: develop 0.6s }
  .tossed { animation: toss 0.8s infinite alternate ease-out }
}

@keyframes flicker { to { transform: scaleY(0.85) skewX(4deg) } }
@keyframes swish { to { transform: rotate(-25deg) } }
@keyframes develop { from { opacity: 0; filter: sepia(1) blur(3px) } }
@keyframes toss { to { transform: translateY(-48px) } }

/* The guests */

.mabel { --cloth: #b07ae8; --hair: #b8481f; --skin: #fbd5b5 }
.otto { --cloth: #45b87f; --hair: #8f5d34; --skin: #edb98d }
.pip { --cloth: #f58a3c; --hair: #f5d45c; --skin: #fcdcc4 }
.ida { --cloth: #f0667a; --hair: #eceaf4; --skin: #d39b6f }
.zed { --cloth: #d8d640; --hair: #2c5f8a; --skin: #b57c52 }
.host { --cloth: #59616e; --hair: #fff; --skin: #f3c7a5 }
.cloth { fill: var(--cloth) }
.hair { fill: var(--hair) }
.skin { fill: var(--skin) }
.traveler { cursor: pointer }
.halo { fill: #fff3c488; stroke: var(--gold); stroke-width: 4 }
.letter { fill: var(--ink); font: 700 17px var(--font-sans) }
svg .noise { fill: #fff; stroke: var(--ink); stroke-width: 6; stroke-linejoin: round; paint-order: stroke; font: italic 700 26px var(--font-heading) }
.beam rect { fill: #c4fbff; opacity: 0.6 }
.beam ellipse { fill: none; stroke: #3fe0f5; stroke-width: 4 }
.darkness rect { fill: #0b0920; opacity: 0.93 }
.darkness text { fill: #8d88b8; font: italic 19px var(--font-heading) }

/* The clock */

.transport { display: flex; align-items: center; gap: 14px; padding: 6px 20px; background: var(--dusk) }
.play { flex: none; border: 0; border-radius: 50%; background: var(--gold); color: var(--ink) }
.clock { width: 6rem; margin: 0; font: 700 1.6rem var(--font-heading); font-variant-numeric: lining-nums tabular-nums; text-align: right; white-space: nowrap }
.clock small { font-size: 0.9rem; color: var(--haze) }
.evening { flex: 1; min-width: 0 }
.evening input { display: block; width: 100%; margin: 0; accent-color: var(--gold) }
.hours { display: flex; justify-content: space-between; color: var(--haze); font-size: 0.7rem }

/* The album */

.desk { display: flex; align-items: start; gap: 14px; max-width: 1700px; margin: 0 auto; padding: 12px 20px }
.album { flex: 1; min-width: 0; padding: 2px 16px 12px; border-radius: 12px; background: var(--paper); color: var(--ink) }
.album [role=tab] { font: 600 1rem var(--font-heading); white-space: nowrap }
.album [role=tabpanel] { margin: 0; padding: 0 }
.album-page { display: grid; grid-template-columns: 1fr auto }
.album-page footer { grid-column: 1 / -1 }
.album-page aside { grid-area: 1 / 2; align-self: center; width: min(19rem, 24vw); margin-left: 16px; padding-left: 18px; border-left: 2px solid #e4d8bf; font-family: var(--font-heading) }
@media (max-width: 1150px) { .album-page aside { display: none } }
.laws { display: grid; gap: 8px; padding: 0; list-style: none; line-height: 1.35 }
.laws li { margin: 0 }
.portrait { flex: none; width: 30px; height: 30px; border-radius: 50%; background: var(--cloth) }
.tick { display: inline-flex; color: #1c7a48 }
.album footer { display: flex; flex-wrap: wrap; align-items: center; gap: 8px 14px; min-height: 42px }
.verdict { flex: 1 1 16rem; margin: 0; font-size: 0.9rem; line-height: 1.35 }
.verdict.paradox { color: #b01e35 }
.verdict.solved { color: #17663c }

.album .visits { display: flex; flex-flow: row wrap; gap: 12px; margin: 12px 0; padding: 0; list-style: none }
.album .visits > li { position: relative; display: block; flex: 1 1 132px; max-width: 164px; margin: 0; padding: 0; border: 0; border-radius: 8px; background: #fff; box-shadow: 0 1px 5px #2b203350 }
.visit { padding: 6px; border-radius: 8px }
.visit.on-stage { box-shadow: 0 0 0 4px var(--gold) }
.visit header { display: flex; align-items: center; gap: 5px; margin-bottom: 6px }
.visit header button { gap: 3px; min-height: 26px; height: 26px; padding: 0 6px; font-size: 0.75rem }
.visits .sortable-handle { position: absolute; top: 3px; right: 0 }
.tag { display: grid; place-items: center; width: 26px; height: 26px; flex: none; border: 2px solid var(--ink); border-radius: 50%; background: var(--cloth); color: var(--ink); font: 700 0.95rem/1 var(--font-sans) }
.photos { display: grid; grid-template-columns: 1fr 1fr; gap: 4px }
.photo { min-width: 0; margin: 0 }
.photo > div { aspect-ratio: 104 / 216; border-radius: 4px; background: color-mix(in srgb, var(--cloth) 22%, #f6efe0) }
.photo svg { display: block; width: 100%; height: 100% }
.photo figcaption { margin-top: 3px; color: #5d5266; font-size: 0.7rem; line-height: 1.25; text-align: center; white-space: nowrap }
.photo b { display: block; color: var(--ink) }
.photo.blank > div { display: grid; place-items: center; border: 2px dashed #d5cab4; background: none; color: #8f8470; font: 2rem var(--font-heading) }
.photo.partial:first-child > div { background: linear-gradient(to right, var(--night) 6%, #cfcbe8 40%) }
.photo.partial:last-child > div { background: linear-gradient(to left, var(--night) 6%, #cfcbe8 40%) }
.blamed { border-radius: 8px; outline: 2px solid #d2283f }
.blamed::before { content: "✕"; position: absolute; z-index: 1; top: 42%; left: -19px; width: 26px; border-radius: 50%; background: #d2283f; color: #fff; font-weight: 700; line-height: 26px; text-align: center }

/* On a phone, only the chosen guest's tab has room for a name. */
@media (max-width: 720px) {
  .album { padding-inline: 10px }
  .album [role=tablist] { gap: 10px }
  .album [role=tab][aria-selected=false] { gap: 0; font-size: 0 }
  .tick { font-size: 0.8rem }
  .caption p { font-size: 0.95rem }
}

/* The chart */

.chart { flex: none; width: clamp(280px, 25vw, 390px); margin: 0; user-select: none }
.chart svg { display: block; width: 100%; cursor: crosshair; touch-action: none }
.chart text { fill: var(--haze); font-size: 10px }
.chart figcaption { margin: 2px 0 0 28px; color: var(--haze); font-size: 0.78rem; text-align: center }
.lane { fill: #38336b }
.blackout { fill: #07061a }
.hour { stroke: #ffffff22 }
.routes polyline { fill: none; stroke: var(--cloth); stroke-width: 2.2; stroke-linejoin: round; stroke-linecap: round }
.routes circle { stroke: var(--night) }
.routes text { fill: var(--ink); font-weight: 700 }
.jump { stroke: #3fe0f5; stroke-width: 1.3; stroke-dasharray: 3 3 }
.now { fill: #f2c14e30; stroke: var(--gold) }
.now circle { stroke: var(--night) }

@media (max-width: 980px) {
  .desk { flex-direction: column; align-items: stretch; padding: 10px }
  .chart { width: min(88%, 400px); margin: 0 auto }
}

/* Choosing and finishing a party */

dialog.paper { width: min(42rem, 100% - 20px); max-width: none; background: var(--paper); color: var(--ink) }
.paper h3 { margin: 0 0 6px }
.paper small { color: #5d5266; font: 0.82rem var(--font-sans) }
.paper footer { display: flex; flex-wrap: wrap; align-items: center }
.paper footer small { margin-right: auto }
.paper h2 { outline: none }
.aging { display: block; width: 100%; max-height: 190px; font: italic 18px var(--font-heading) }
.parties { display: grid; grid-template-columns: repeat(auto-fill, minmax(54px, 1fr)); gap: 6px }
.parties button { padding-inline: 0; border: 1px solid #d5cab4 }
.parties .done:not(.primary) { background: #cfeedd }

.finale { display: flex; flex-wrap: wrap; align-items: center; gap: 6px 12px }
.finale p { max-width: 12.5rem; margin: 0; font: italic 700 1rem/1.15 var(--font-heading) }
.confetti { position: fixed; inset: 0; z-index: 5; overflow: hidden; pointer-events: none }
.confetti i { position: absolute; top: -20px; width: 9px; height: 15px }

@media (prefers-reduced-motion: no-preference) {
  .confetti i { animation: flutter 2.4s ease-in }
}

@keyframes flutter { to { transform: translate(40px, 105vh) rotate3d(1, 1, 1, 900deg) } }
