@import "stet/look";
@import "./styles/house.css";
@import "./styles/guests.css";
@import "./styles/clock.css";
@import "./styles/album.css";
@import "./styles/chart.css";
@import "./styles/parties.css";
@import "./styles/contrast.css";

@palette { color: #f2c14e }

:root {
  --font-heading: "Iowan Old Style", "Palatino Linotype", Georgia, "Liberation Serif", serif;
  --night: #171433;
  --dusk: #252149;
  --haze: #b9b4dc;
  --ink: #2b2033;
  --paper: #fbf3e0;
  --gold: #f2c14e;
}

body { background: var(--night) }
main { background: var(--night); color: var(--paper) }

.masthead { display: flex; flex-wrap: wrap; align-items: center; gap: 4px 16px; padding: 8px 20px }
.masthead h1 { margin: 0; font-size: 1.6rem; font-style: italic; color: var(--gold) }
.masthead p { flex: 1; margin: 0; color: var(--haze); font-size: 0.85rem }

.masthead button { background: #38336b }
.masthead button:hover { background: #4b4589 }

@media (max-width: 980px) {
  .masthead { gap: 4px 8px; padding-inline: 12px }
  .masthead h1 { margin-right: auto }
  .masthead p { flex-basis: 100%; order: 1 }
}
