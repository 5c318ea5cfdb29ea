/* A finger gets more to aim at than the words, which keep their place in the line. */
button { margin: -8px -4px; padding: 8px 4px; text-decoration: underline; white-space: nowrap; }

.whole { display: grid; grid-template-columns: minmax(0, 1fr) auto; align-items: baseline; gap: 8px 12px; }

/* It scrolls, so that the button that closes it stays close by. */
ol {
  grid-column: 1 / -1;
  max-height: min(24rem, 55dvh);
  overflow: auto;
  margin: 0;
  padding-block: 6px;
  padding-inline: 3.2em 10px;
  border-radius: var(--radius);
  background: var(--muted);
}

li { margin: 0; }
li::marker { color: var(--muted-foreground); }

p { margin: 0; }
