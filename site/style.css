@import "stet/look";

@palette { color: #b8432a; gray: warm }

:root {
  --font-size: 15px;
  --font-heading: "Iowan Old Style", Charter, Georgia, "Liberation Serif", serif;
  --paper: light-dark(#fff, #241f1b);
  --star: light-dark(#d4850a, #f2b23c);
  --no-star: light-dark(#ddd5cb, #4d4640);
}

.brand { font-family: var(--font-heading); font-size: 1.2rem }

main { overflow-wrap: anywhere }
h1 { font-size: 2rem }
h2 { font-family: var(--font-heading); font-size: 1.6rem }
main form, main .alert { max-width: none }

.eyebrow + h1 { margin-top: .25rem }

.eyebrow {
  font-size: .78rem;
  font-weight: 700;
  letter-spacing: .08em;
  text-transform: uppercase;
  color: var(--primary-text);
}

.facts { display: flex; flex-wrap: wrap; gap: .4rem 1.25rem; margin: 0; padding: 0 }
.facts li { display: flex; align-items: center; gap: .4rem; margin: 0; color: var(--muted-foreground) }

.scoreboard {
  display: flex;
  flex-wrap: wrap;
  align-items: center;
  justify-content: space-between;
  gap: 1.25rem 3rem;
  padding: clamp(1rem, 3vw, 1.75rem);
  border: 1px solid var(--border);
  border-radius: 1rem;
  background: var(--paper);
}

/* Signing in */
.sign-in-dialog { width: 24rem; padding: 0; border: 0 }
.sign-in { width: 100%; max-width: 24rem; margin-inline: auto }
.signed-out { visibility: hidden }
.sign-in-again { width: 26rem; border: 0; background: none; box-shadow: none }
.sign-in-again[open] { display: grid; gap: 1rem }
.sign-in-again > .row { order: -1 }
.sign-in-again::backdrop { background: var(--background) }
fieldset[name=code] { display: contents }
