dialog.paper {
  width: min(42rem, 100% - 20px);
  max-width: none;
  background: var(--paper);
  color: var(--ink);
}

.paper h3 { margin: 0 0 6px }
.paper small { color: #5d5266; font: 0.82rem var(--font-sans) }
.paper footer { display: flex; flex-wrap: wrap; align-items: center }
.paper footer small { margin-right: auto }
.paper h2 { outline: none }
.aging { display: block; width: 100%; max-height: 190px; font: italic 18px var(--font-heading) }
.parties { display: grid; grid-template-columns: repeat(auto-fill, minmax(54px, 1fr)); gap: 6px }
.parties button { padding-inline: 0; border: 1px solid #d5cab4 }
.parties .done:not(.primary) { background: #cfeedd }

.finale { display: flex; flex-wrap: wrap; align-items: center; gap: 6px 12px }
.finale p { max-width: 12.5rem; margin: 0; font: italic 700 1rem/1.15 var(--font-heading) }
.confetti { position: fixed; inset: 0; z-index: 5; overflow: hidden; pointer-events: none }
.confetti i { position: absolute; top: -20px; width: 9px; height: 15px }

@media (prefers-reduced-motion: no-preference) {
  .confetti i { animation: flutter 2.4s ease-in }
}

@keyframes flutter { to { transform: translate(40px, 105vh) rotate3d(1, 1, 1, 900deg) } }
