.verdict {
  position: absolute;
  inset: 18% 3% auto 65%;
  color: #dfe4ff;
  text-align: center;
  overflow-wrap: anywhere;
  pointer-events: none;
}

p { margin: 0; text-wrap: balance; }
.who { margin-block: 2px; color: #ffd98a; font: 700 clamp(1.8rem, 4vw, 4rem) / 1.1 var(--font-heading); }
.who.several { font-size: clamp(1.2rem, 2vw, 2rem); }

@media (width < 600px) {
  .verdict { inset: 15% 4% auto 25%; }

  /* A tally that counts those still singing is taller, so this goes beside it. */
  :global(.tally:has(.singing)) ~ .verdict { inset: 56px 2% auto 146px; }
}

@media (prefers-reduced-motion: no-preference) {
  .verdict { animation: rise 1s 0.4s backwards; }
}

@keyframes rise {
  from { opacity: 0; translate: 0 14px; }
}
