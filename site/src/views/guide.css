.guide, .aftermath { display: flex; flex-direction: column; gap: 10px; outline: none; }
p { margin: 0; color: var(--muted-foreground); }
b { color: var(--foreground); }
.hint { font-size: 0.85rem; text-align: center; }
button { height: auto; white-space: normal; }

.guide { min-height: 100%; }
.guide > button, .guide > .row { margin-top: auto; }

.branches {
  display: grid;
  grid-template-columns: 1fr 1fr;
  gap: 2px 12px;
  margin: 0;
  padding: 0;
  color: var(--muted-foreground);
  list-style: none;
}

.branches li { margin: 0; }

.branches li::before {
  content: "";
  display: inline-block;
  margin-inline-end: 8px;
  border: 7px solid var(--tint);
  border-radius: 50%;
  vertical-align: -2px;
}

.key { margin: 0; padding: 0; color: var(--muted-foreground); list-style: none; }
.key li { display: flex; align-items: center; gap: 10px; margin: 0; }
.key li::before { content: ""; flex: none; width: 28px; }
.route::before { border-top: 3px solid #e0a03c; }
.spare::before { border-top: 2px dotted #aeb7e0; }
.late::before { border-top: 2px dashed #ff5c78; }

.leavers { display: flex; align-items: center; gap: 10px; font-size: 0.85rem; }

/* A dark square in a hat. */
.leavers::before {
  content: "";
  flex: none;
  width: 18px;
  height: 18px;
  border: 1.5px solid white;
  border-radius: 50% 50% 0 0;
  background: linear-gradient(#aeb7e0 42%, #1d2447 42%);
}
