.desk {
  display: flex;
  align-items: start;
  gap: 14px;
  max-width: 1700px;
  margin: 0 auto;
  padding: 12px 20px;
}

.album {
  flex: 1;
  min-width: 0;
  padding: 2px 16px 12px;
  border-radius: 12px;
  background: var(--paper);
  color: var(--ink);
}

.album [role=tablist] { flex-wrap: wrap; row-gap: 0 }
.album [role=tab] { font: 600 1rem var(--font-heading); white-space: nowrap }
.album [role=tabpanel] { margin: 0; padding: 0 }
.album-page { display: grid; grid-template-columns: 1fr auto }
.album-page footer { grid-column: 1 / -1 }

.album-page aside {
  grid-area: 1 / 2;
  align-self: center;
  width: min(19rem, 24vw);
  margin-left: 16px;
  padding-left: 18px;
  border-left: 2px solid #e4d8bf;
  font-family: var(--font-heading);
}

@media (max-width: 1150px) { .album-page aside { display: none } }
.laws { display: grid; gap: 8px; padding: 0; list-style: none; line-height: 1.35 }
.laws li { margin: 0 }
.portrait { flex: none; width: 30px; height: 30px; border-radius: 50%; background: var(--cloth) }
.tick { display: inline-flex; color: #1c7a48 }

.album footer {
  display: flex;
  flex-wrap: wrap;
  align-items: center;
  gap: 8px 14px;
  min-height: 42px;
}

.verdict { flex: 1 1 16rem; margin: 0; font-size: 0.9rem; line-height: 1.35 }
.verdict.paradox { color: #b01e35 }
.verdict.solved { color: #17663c }

.album .visits {
  display: flex;
  flex-flow: row wrap;
  gap: 12px;
  margin: 12px 0;
  padding: 0;
  list-style: none;
}

/* extra/sortable positions the card that's lifted. */
.album .visits > li:not(.lifted) { position: relative }

.album .visits > li {
  display: block;
  flex: 1 1 132px;
  max-width: 164px;
  margin: 0;
  padding: 0;
  border: 0;
  border-radius: 8px;
  background: #fff;
  box-shadow: 0 1px 5px #2b203350;
}

.visit { padding: 6px; border-radius: 8px }
.visit.on-stage { box-shadow: 0 0 0 4px var(--gold) }
.visit header { display: flex; align-items: center; gap: 5px; margin-bottom: 6px }

.visit header button {
  gap: 3px;
  min-height: 26px;
  height: 26px;
  padding: 0 6px;
  font-size: 0.75rem;
}

.visits .sortable-handle { position: absolute; top: 3px; right: 0 }

.tag {
  display: grid;
  place-items: center;
  width: 26px;
  height: 26px;
  flex: none;
  border: 2px solid var(--ink);
  border-radius: 50%;
  background: var(--cloth);
  color: var(--ink);
  font: 700 0.95rem/1 var(--font-sans);
}

.photos { display: grid; grid-template-columns: 1fr 1fr; gap: 4px }
.photo { min-width: 0; margin: 0 }

.photo > div {
  aspect-ratio: 104 / 216;
  border-radius: 4px;
  background: color-mix(in srgb, var(--cloth) 22%, #f6efe0);
}

.photo svg { display: block; width: 100%; height: 100% }

.photo figcaption {
  margin-top: 3px;
  color: #5d5266;
  font-size: 0.7rem;
  line-height: 1.25;
  text-align: center;
  white-space: nowrap;
}

.photo b { display: block; color: var(--ink) }

.photo.blank > div {
  display: grid;
  place-items: center;
  border: 2px dashed #d5cab4;
  background: none;
  color: #8f8470;
  font: 2rem var(--font-heading);
}

.photo.partial:first-child > div {
  background: linear-gradient(to right, var(--night) 6%, #cfcbe8 40%);
}

.photo.partial:last-child > div {
  background: linear-gradient(to left, var(--night) 6%, #cfcbe8 40%);
}

.blamed { border-radius: 8px; outline: 2px solid #d2283f }

.blamed.bad-jump::before {
  content: "✕";
  position: absolute;
  z-index: 1;
  top: 42%;
  left: -19px;
  width: 26px;
  border-radius: 50%;
  background: #d2283f;
  color: #fff;
  font-weight: 700;
  line-height: 26px;
  text-align: center;
}

.diary { grid-column: 1 / -1; margin-top: 10px; padding-top: 8px; border-top: 2px solid #e4d8bf }
.diary h2 { margin: 0; font: 600 1rem var(--font-heading) }
.diary ol { display: flex; flex-wrap: wrap; gap: 0 8px; margin: 0; padding: 0; list-style: none }
.diary ol li { margin: 8px 0 0 }

.diary .laws {
  grid-template-columns: repeat(auto-fit, minmax(14rem, 1fr));
  gap: 6px 20px;
  margin: 8px 0 0;
  font-size: 0.85rem;
}

.diary button {
  flex-direction: column;
  align-items: start;
  gap: 0;
  height: auto;
  padding: 6px 10px;
  border: 1px solid #d5cab4;
  font: 0.85rem/1.35 var(--font-sans);
}

/* On a phone, only the chosen guest's tab has room for a name. */
@media (max-width: 720px) {
  .album { padding-inline: 10px }
  .album [role=tablist] { column-gap: 10px }
  .album [role=tab][aria-selected=false] { gap: 0; font-size: 0 }
  .tick { font-size: 0.8rem }
}
