.ranking { outline: none; }
p { margin: 0 0 6px; font-size: 0.85rem; }
ol { margin: 0 0 12px; padding: 0; list-style: none; }

li {
  display: grid;
  grid-template: auto 5px / minmax(2rem, auto) minmax(0, max-content) 1fr auto;
  align-items: center;
  gap: 2px 10px;
  margin: 0;
  padding: 6px 0;
}

.cost { grid-row: 1 / 3; color: var(--tint); font: 700 1.5rem var(--font-heading); text-align: end; }
.name { overflow: hidden; font-weight: 600; text-overflow: ellipsis; white-space: nowrap; }
.name, small { align-self: baseline; }
small { color: var(--muted-foreground); }
small span { white-space: nowrap; }
.left { margin-inline-end: 4px; color: var(--foreground); }
.bar { grid-area: 2 / 2 / 3 / 4; height: 100%; border-radius: 3px; background: var(--tint); }
.lift { grid-area: 1 / 4 / 3; }

@media (prefers-reduced-motion: no-preference) {
  .bar { transition: width 0.3s; }
}
