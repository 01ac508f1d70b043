.stage { position: relative; overflow: hidden; user-select: none }
#house { display: block; width: 100%; height: 100%; cursor: grab; touch-action: pan-y }
#house:active { cursor: grabbing }

.slide {
  position: absolute;
  top: 26%;
  border: 0;
  border-radius: 50%;
  background: #171433cc;
  color: var(--paper);
}

.slide.left { left: 8px }
.slide.right { right: 8px }
.slide:disabled { opacity: 0.15 }

.caption {
  position: absolute;
  top: 10px;
  left: 50%;
  translate: -50%;
  display: flex;
  align-items: center;
  gap: 8px;
  width: max-content;
  max-width: calc(100% - 16px);
  padding: 5px 6px 5px 18px;
  border-radius: 20px;
  background: var(--paper);
  color: var(--ink);
  box-shadow: 0 2px 12px #0008;
}

.caption small {
  flex: none;
  padding-left: 10px;
  border-left: 1px solid #d5cab4;
  color: #5d5266;
  font-size: 0.7rem;
  line-height: 1.2;
}

.caption b { display: block; font-size: 0.85rem; font-variant-numeric: tabular-nums }
.caption p { margin: 0; font: italic 1.15rem/1.2 var(--font-heading) }
@media (max-width: 720px) { .caption p { font-size: 0.95rem } }

.inked { stroke: var(--ink); stroke-width: 2; stroke-linejoin: round; stroke-linecap: round }
svg text { stroke: none; text-anchor: middle }

.room-name {
  fill: var(--paper);
  font: 600 15px var(--font-heading);
  letter-spacing: 3px;
  text-transform: uppercase;
}

.banner { fill: #b3343f; font: 700 17px var(--font-heading) }
.brand-plate { fill: #fff; font: italic 700 15px var(--font-heading) }
.flag-0 { fill: #e0524d; background: #e0524d }
.flag-1 { fill: #fff3d1; background: #fff3d1 }
.flag-2 { fill: #3f7fc4; background: #3f7fc4 }
.flag-3 { fill: #f2a93b; background: #f2a93b }

@media (prefers-reduced-motion: no-preference) {
  .flame, .tail, .tossed { transform-box: fill-box }
  .flame { transform-origin: bottom; animation: flicker 0.5s infinite alternate ease-in-out }
  .tail { animation: swish 1.4s infinite alternate ease-in-out }
  .photo svg { animation: develop 0.6s }
  .tossed { animation: toss 0.8s infinite alternate ease-out }
}

@keyframes flicker { to { transform: scaleY(0.85) skewX(4deg) } }
@keyframes swish { to { transform: rotate(-25deg) } }
@keyframes develop { from { opacity: 0; filter: sepia(1) blur(3px) } }
@keyframes toss { to { transform: translateY(-48px) } }
