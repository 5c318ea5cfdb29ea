aside { display: grid; grid-template: minmax(0, auto) minmax(200px, 1fr) / minmax(0, 1fr); gap: 16px; }

.panel {
  overflow: auto;
  padding: 16px 18px;
  border: 1px solid var(--border);
  border-radius: 16px;
  background: var(--card);
  overflow-wrap: anywhere;
}

@media (width < 900px) {
  .lists { max-height: 28rem; }
}
