.transport {
  display: flex;
  align-items: center;
  gap: 14px;
  padding: 6px 20px;
  background: var(--dusk);
}

.play { flex: none; border: 0; border-radius: 50%; background: var(--gold); color: var(--ink) }

.clock {
  width: 6rem;
  margin: 0;
  font: 700 1.6rem var(--font-heading);
  font-variant-numeric: lining-nums tabular-nums;
  text-align: right;
  white-space: nowrap;
}

.clock small { font-size: 0.9rem; color: var(--haze) }
.evening { flex: 1; min-width: 0 }
.evening input { display: block; width: 100%; margin: 0; accent-color: var(--gold) }
.hours { display: flex; justify-content: space-between; color: var(--haze); font-size: 0.7rem }

@media (max-width: 400px) { .transport { gap: 8px; padding-inline: 10px } }
