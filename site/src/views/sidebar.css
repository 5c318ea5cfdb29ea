/* The top panel has room for most of what it shows, so the list seldom moves under the pointer. */
aside { display: grid; grid-template: minmax(296px, max-content) minmax(200px, 1fr) / minmax(0, 1fr); gap: 16px; }
aside:has(.counting) { grid-template-rows: auto minmax(296px, max-content) minmax(200px, 1fr); }

.counting { display: flex; align-items: center; gap: 12px; padding-inline-start: 18px; }
.counting .segmented, .counting button { flex: 1; }
.counting button[aria-pressed="true"] { background: #f8faff; color: #1d2447; }

.panel {
  overflow: auto;
  outline: none;
  padding: 16px 18px;
  border: 1px solid var(--border);
  border-radius: 16px;
  background: var(--card);
  overflow-wrap: anywhere;
}

.lists { display: grid; grid-template: auto minmax(0, 1fr) / minmax(0, 1fr); padding: 6px 0 0; }
.lists :global([role="tablist"]) { margin: 0; padding-inline: 18px; }
.listing { overflow: auto; margin: 0; padding: 12px 18px; }

/* The lists take the room that's left, however long they are. */
@media (width >= 900px) {
  .lists { contain: size; }
}

@media (width < 900px) {
  aside, aside:has(.counting) { grid-template-rows: none; }
  .lists { max-height: 28rem; }
}
