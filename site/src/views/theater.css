.theater {
  position: relative;
  display: grid;
  grid-template: minmax(0, 1fr) / minmax(0, 1fr);
  overflow: hidden;
  border: 1px solid var(--border);
  border-radius: 16px;
  background: var(--card);
}

.modes { position: absolute; z-index: 1; top: 14px; right: 14px; }
.modes button[aria-pressed="true"] { background: #f8faff; color: #1d2447; }

.picture { position: relative; }

.tally {
  position: absolute;
  top: 12px;
  left: 12px;
  padding: 8px 14px;
  border-radius: 12px;
  background: #242c5ef0;
  color: #dfe4ff;
  pointer-events: none;
}

.tally p { margin: 0; font-variant-numeric: tabular-nums; }
.melted { color: #9fd0f5; font-weight: 600; }
.singing { font-size: 0.9em; }
.melted + .singing { color: #9fd0f5; }
.singing + .melted { margin-top: 4px; }
.tally strong { color: white; font: 700 2.6rem / 1.1 var(--font-heading); }

.news {
  position: absolute;
  inset: auto 30% 16px 20px;
  margin: 0;
  color: #2c356b;
  font: italic clamp(1rem, 1.7vw, 1.5rem) / 1.2 var(--font-heading);
  pointer-events: none;
}

.timeline { display: flex; align-items: center; gap: 14px; padding: 10px 14px; }
.timeline button:first-child { min-width: 6.5rem; }
.timeline input { flex: 1; min-width: 0; }
.zoom > :global(*) { position: static; }

@media (width < 900px) {
  .theater { grid-template-rows: none; }
  .modes { position: static; display: flex; width: auto; margin: 8px; }
  .modes button { flex: 1; }
  .zoom { position: absolute; top: 60px; left: 140px; }
  .picture { height: min(140vw, 640px); }
  .picture:has(.singing) { height: min(140vw + 40px, 680px); }
  .tally { left: 8px; padding: 4px 10px; font-size: 0.85rem; }
  .tally strong { font-size: 1.8rem; }
}
