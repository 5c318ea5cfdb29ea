ul { margin: 0; padding: 0; list-style: none; }
li { display: flex; gap: 10px; margin: 0 0 14px; }
li :global(svg) { flex: none; margin-top: 3px; color: #ff8096; }
p { margin: 0 0 6px; }
