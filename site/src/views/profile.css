.profile { display: grid; grid-template-columns: minmax(0, 1fr); gap: 10px; }
header { display: flex; }
h2 { flex: 1; }
dl { display: grid; grid-template-columns: max-content 1fr; gap: 2px 14px; margin: 0; }
dt { color: var(--muted-foreground); font: inherit; }
dt, dd, p { margin: 0; }
dd:has(:global(ol)) { grid-column: 1 / -1; }
b { color: #9fd0f5; }

/* As a box of its own, a name can't turn the route round, even if it has a mark that ends a <bdi>. */
bdi { display: inline-block; }
