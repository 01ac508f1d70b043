@import "stet/look";

@palette { color: #f2c14e }

:root {
  --font-heading: "Iowan Old Style", "Palatino Linotype", Georgia, "Liberation Serif", serif;
  --night: #171433;
  --dusk: #252149;
  --haze: #b9b4dc;
  --ink: #2b2033;
  --paper: #fbf3e0;
  --gold: #f2c14e;
}

body { background: var(--night) }
main { min-height: 100dvh; background: var(--night); color: var(--paper) }

.masthead { display: flex; flex-wrap: wrap; align-items: center; gap: 4px 16px; padding: 8px 20px }
.masthead h1 { margin: 0; font-size: 1.6rem; font-style: italic; color: var(--gold) }
.masthead p { flex: 1; margin: 0; color: var(--haze); font-size: 0.85rem }

/* The house */

.stage { position: relative; overflow: hidden; user-select: none }
#house { display: block; width: 100%; height: 100%; cursor: grab; touch-action: pan-y }
#house:active { cursor: grabbing }
.slide { position: absolute; top: 18%; border: 0; border-radius: 50%; background: #171433cc; color: var(--paper) }
.slide.left { left: 8px }
.slide.right { right: 8px }
.slide:disabled { opacity: 0.15 }

.inked { stroke: var(--ink); stroke-width: 2; stroke-linejoin: round; stroke-linecap: round }
svg text { stroke: none; text-anchor: middle }
.room-name { fill: var(--paper); font: 600 15px var(--font-heading); letter-spacing: 3px; text-transform: uppercase }
.banner { fill: #b3343f; font: 700 17px var(--font-heading) }
.brand-plate { fill: #fff; font: italic 700 15px var(--font-heading) }
.flag-0 { fill: #e0524d }
.flag-1 { fill: #fff3d1 }
.flag-2 { fill: #3f7fc4 }
.flag-3 { fill: #f2a93b }

@media (prefers-reduced-motion: no-preference) {
  .flame, .tail, .tossed { transform-box: fill-box }
  .flame { transform-origin: bottom; animation: flicker 0.5s infinite alternate ease-in-out }
  .tail { animation: swish 1.4s infinite alternate ease-in-out }
  .tossed { animation: toss 0.8s infinite alternate ease-out }
}

@keyframes flicker { to { transform: scaleY(0.85) skewX(4deg) } }
@keyframes swish { to { transform: rotate(-25deg) } }
@keyframes toss { to { transform: translateY(-48px) } }
