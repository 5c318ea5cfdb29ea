@import "stet/look";

@palette { color: #8fb4ff }

/* It's always a winter evening here, in the colors of the picture's sky. Light is for paper. */
:root, .dark {
  --background: light-dark(white, #0d1230);
  --card: light-dark(white, #171d44);
  --popover: light-dark(white, #1c2350);
  --muted: light-dark(#f3f5fc, #232b5c);
  --accent: light-dark(#f3f5fc, #242c5e);
  --secondary: light-dark(#f3f5fc, #242c5e);
  --input: light-dark(#6f7ab5, #7984bf);
  --border: light-dark(#d9def2, #2b3366);
  --muted-foreground: light-dark(#4a5488, #aeb7e0);
  --radius: 10px;
  --font-size: 15px;
  --font-sans: ui-rounded, "Segoe UI", Roboto, "Helvetica Neue", Arial, sans-serif;
  --font-heading: "Iowan Old Style", "Palatino Linotype", Palatino, Charter, serif;
}

h2 { margin: 0; font: 700 1.5rem / 1.2 var(--font-heading); }

main { max-width: 1560px; margin-inline: auto; padding: 0 20px 48px; }

.masthead { display: flex; flex-wrap: wrap; align-items: baseline; gap: 2px 18px; padding-block: 14px; }
.masthead h1 { font-size: 1.75rem; }
.masthead p { color: var(--muted-foreground); overflow-wrap: anywhere; }
.masthead .row { margin-inline-start: auto; }
.masthead b { color: var(--foreground); }

.explorer { display: grid; grid-template-columns: minmax(0, 1fr) 350px; gap: 16px; }

@media (width >= 900px) {
  .explorer > * { height: clamp(580px, 100dvh - 80px, 940px); }

  /* A key that scrolled would look complete when it isn't, so the sidebar grows to hold it. */
  .explorer > :has(.branches) { height: auto; }
}

@media (width < 900px) {
  main { padding-inline: 10px; }
  .masthead h1 { font-size: 1.5rem; }
  .masthead .row { flex-direction: row-reverse; margin: 6px 0 0; }
  .explorer { grid-template-columns: minmax(0, 1fr); }
}
