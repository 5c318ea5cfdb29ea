.guide, .aftermath { display: grid; grid-template-columns: minmax(0, 1fr); gap: 10px; outline: none; }
p { margin: 0; color: var(--muted-foreground); }
b { color: var(--foreground); }
button { height: auto; white-space: normal; }

.key { margin: 0; padding: 0; color: var(--muted-foreground); list-style: none; }
.key li { display: flex; align-items: center; gap: 10px; margin: 0; }
.key li::before { content: ""; flex: none; width: 28px; }
.route::before { border-top: 3px solid #e0a03c; }
.spare::before { border-top: 2px dotted #aeb7e0; }
.late::before { border-top: 2px dashed #ff5c78; }
