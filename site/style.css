@import "stet/look";

/* Madder red, on the warm gray of undyed wool. */
@palette { color: #9e2f28; gray: warm }

:root { --font-heading: "Iowan Old Style", "Palatino Linotype", Palatino, Georgia, serif }

.brand { font-family: var(--font-heading); font-size: 1.15rem }
.wide-form { max-width: none }
.short-form { max-width: 28rem }

/* A rug's sawtooth border. */
.woven-band {
  height: 3.5rem;
  border-block: 0.75rem solid #22335c;
  background: conic-gradient(from 135deg at 50% 0, #9e2f28 90deg, #efe2c4 0) 0 0 / 4rem 2rem;
}

.sign-in { width: 100%; max-width: 24rem; margin-inline: auto }
.signed-out { visibility: hidden }
.sign-in-again { width: 26rem; border: 0; background: none; box-shadow: none }
.sign-in-again[open] { display: grid; gap: 1rem }
.sign-in-again > .row { order: -1 }
.sign-in-again::backdrop { background: var(--background) }
fieldset[name=code] { display: contents }

.rows-woven { display: grid; gap: 0.35rem }
.rows-woven progress { width: 100% }

figure.card { margin: 0 }
figcaption { margin-top: 0.5rem; color: var(--muted-foreground); font-size: 0.875rem; text-align: center }
