.theater {
  display: grid;
  grid-template: minmax(0, 1fr) / minmax(0, 1fr);
  overflow: hidden;
  border: 1px solid var(--border);
  border-radius: 16px;
  background: var(--card);
}

.picture { position: relative; }
.picture :global(canvas) { position: absolute; width: 100%; height: 100%; }

.tally { position: absolute; top: 16px; left: 20px; color: #dfe4ff; pointer-events: none; }
.tally p { margin: 0; font-variant-numeric: tabular-nums; }
.news { max-width: 20rem; margin-top: 4px; }
.tally strong { color: white; font: 700 2.6rem / 1.1 var(--font-heading); }

.timeline { display: flex; align-items: center; gap: 14px; padding: 10px 14px; }
.timeline button:first-child { min-width: 6.5rem; }
.timeline input { flex: 1; min-width: 0; }

@media (width < 900px) {
  .picture { height: min(140vw, 640px); }
  .tally { top: 12px; left: 14px; font-size: 0.85rem; }
  .tally strong { font-size: 1.8rem; }
}
