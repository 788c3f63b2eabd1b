@import "stet/look";

/* Madder red, on the warm gray of undyed wool. */
@palette { color: #9e2f28; gray: warm }

:root { --font-heading: "Iowan Old Style", "Palatino Linotype", Palatino, Georgia, serif }

.brand { font-family: var(--font-heading); font-size: 1.15rem }
.grow { flex: 1 1 auto }
.wide-form { max-width: none }
.short-form { max-width: 28rem }

/* A rug's sawtooth border. */
.woven-band {
  height: 3.5rem;
  border-block: 0.75rem solid #22335c;
  background: conic-gradient(from 135deg at 50% 0, #9e2f28 90deg, #efe2c4 0) 0 0 / 4rem 2rem;
}

.welcome { display: flex; align-items: center; gap: 4rem; max-width: 54rem; min-height: 85dvh; margin-inline: auto; padding: 1rem }
.welcome > * { flex: 1 }
.sign-in { width: 100%; max-width: 24rem; margin-inline: auto }
.signed-out { visibility: hidden }
.sign-in-again { width: 26rem; border: 0; background: none; box-shadow: none }
.sign-in-again[open] { display: grid; gap: 1rem }
.sign-in-again > .row { order: -1 }
.sign-in-again::backdrop { background: var(--background) }
fieldset[name=code] { display: contents }

.rows-woven { display: grid; gap: 0.35rem }
.rows-woven progress { width: 100% }

figure.card { margin: 0 }
figcaption { margin-top: 0.5rem; color: var(--muted-foreground); font-size: 0.875rem; text-align: center }

/* A drawing beside its details, which stays in view as they scroll. */
.halves { display: grid; grid-template-columns: minmax(0, 1fr); gap: 2rem; align-items: start }
.halves > .details { gap: 2rem }

@media (min-width: 56rem) {
  .halves { grid-template-columns: repeat(2, minmax(0, 1fr)) }
  .halves > figure { position: sticky; top: 5rem }
}

.swatch {
  display: inline-block;
  flex: none;
  width: var(--swatch-size, 1.25rem);
  aspect-ratio: 1;
  border-radius: 25%;
  box-shadow: inset 0 0 0 1px color-mix(in srgb, var(--foreground) 30%, transparent);
  print-color-adjust: exact;
}
