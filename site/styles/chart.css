.chart { flex: none; width: clamp(280px, 25vw, 390px); margin: 0; user-select: none }
.chart svg { display: block; width: 100%; cursor: crosshair; touch-action: none }
.chart text { fill: var(--haze); font-size: 10px }

.chart figcaption {
  margin: 2px 0 0 28px;
  color: var(--haze);
  font-size: 0.78rem;
  text-align: center;
}

.lane { fill: #38336b }
.blackout { fill: #07061a }
.hour { stroke: #ffffff22 }

.routes polyline {
  fill: none;
  stroke: var(--cloth);
  stroke-width: 2.2;
  stroke-linejoin: round;
  stroke-linecap: round;
}

.routes circle { stroke: var(--night) }
.routes text { fill: var(--ink); font-weight: 700 }
.jump { stroke: #3fe0f5; stroke-width: 1.3; stroke-dasharray: 3 3 }
.meeting { fill: #ffffff40; stroke: #fff; stroke-width: 1.5 }
.meeting.faint { opacity: 0.35 }
.now { fill: #f2c14e30; stroke: var(--gold) }
.now circle { stroke: var(--night) }

/* The chart moves the house, so the cards mustn't come between them. */
@media (max-width: 980px) {
  .desk { flex-direction: column; align-items: stretch; padding: 10px }
  .chart { order: -1; width: min(88%, 400px); margin: 0 auto }
}
