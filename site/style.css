@import "stet/look";

/* The build works out the page's colors from this one. */
@palette { color: #1d5fa8; gray: cool }

.sign-in { width: 100%; max-width: 24rem; margin-inline: auto }
.signed-out { visibility: hidden }
.sign-in-again { width: 26rem; border: 0; background: none; box-shadow: none }
.sign-in-again[open] { display: grid; gap: 1rem }
.sign-in-again > .row { order: -1 }
.sign-in-again::backdrop { background: var(--background) }
fieldset[name=code] { display: contents }

/* The rings that the stones are thrown at. */
.house {
  display: inline-block;
  flex: none;
  width: 1.5em;
  aspect-ratio: 1;
  border-radius: 50%;
  background: radial-gradient(closest-side, #fff 16%, #d0342c 19% 42%, #fff 45% 68%, #1d5fa8 71%);
}

.desk { display: flex; gap: 1.25rem; overflow-x: auto; border-bottom: 1px solid var(--border) }
.desk + h1 { margin-top: 0 }
.desk a { padding: .4rem 0 .55rem; color: var(--muted-foreground); font-weight: 500; text-decoration: none }
.desk a[aria-current] { color: var(--foreground); box-shadow: inset 0 -2px var(--primary) }

/* A footer's button that shouldn't be pressed by mistake for its neighbors. */
.apart { margin-inline-end: auto }

:root {
  --ice: light-dark(#eef5fb, #131c27);
  --band: clamp(1rem, 4vw, 3rem);
  --house: radial-gradient(circle at calc(100% - 1rem) 50%,
    transparent calc(var(--band) * .4), #d0342ccc calc(var(--band) * .4 + 1px) calc(var(--band) * 1.3),
    transparent calc(var(--band) * 1.3 + 1px) calc(var(--band) * 2.4),
    #1d5fa8bb calc(var(--band) * 2.4 + 1px) calc(var(--band) * 3.6), transparent calc(var(--band) * 3.6 + 1px));
}

.tint-1 { --tint: light-dark(#1d5fa8, #7db4f0) }
.tint-2 { --tint: light-dark(#0f766e, #5ecfbf) }
.tint-3 { --tint: light-dark(#7e3fb0, #c9a0ee) }
.tint-4 { --tint: light-dark(#9a5b0b, #e8b563) }

/* Fields that share a line while there's room. */
.fields { display: grid; grid-template-columns: repeat(auto-fit, minmax(8.5rem, 1fr)); gap: .75rem; align-items: start }
dialog:has(.fields) { width: 34rem }
.settings { max-width: 44rem }

/* A card's one button, which takes a press anywhere on the card. */
.cover { font-size: inherit }
.cover::after { position: absolute; inset: 0; content: "" }
.game .badge { padding: 0 .3rem; font-size: inherit }
.game.clashing { outline: 2px solid var(--destructive) }

.vacancy {
  display: grid;
  place-items: center;
  min-height: 3rem;
  border: 1px dashed var(--border);
  border-radius: var(--radius);
  color: var(--muted-foreground);
}

main > section { border-top-color: var(--border) }

.verdict {
  display: flex;
  max-width: none;
  gap: .65rem;
  padding: .7rem .9rem;
  border: 1px solid color-mix(in srgb, currentColor 30%, transparent);
  border-radius: var(--radius);
  background: color-mix(in srgb, currentColor 7%, var(--card));
}

/* The clashes stay in view while the organizer works on the games below. */
@media (width >= 48rem) {
  .verdict.danger { position: sticky; top: 3.75rem; z-index: 2; max-height: 28vh; overflow-y: auto }
}

.verdict > svg { flex: none; margin-top: .15em }
.verdict > :not(svg) { color: var(--foreground) }
.clashes, .changes { margin: .3rem 0 0; padding-inline-start: 1.1rem; list-style: disc }

.panel { display: flex; flex-wrap: wrap; align-items: start; justify-content: space-between; gap: .75rem 1.5rem }
.panel > :first-child { flex: 1 1 22rem }
.panel h2 { font-size: 1rem }
.panel p { margin: .4rem 0 0 }
.stranded { margin-block: .6rem }
dialog .changes { max-height: 40vh; overflow-y: auto }

/* A strip of ice, with the house at its far end. */
.banner {
  display: flex;
  flex-wrap: wrap;
  align-items: center;
  justify-content: space-between;
  gap: 1rem;
  padding: 1.6rem 1.5rem;
  padding-inline-end: clamp(5rem, 22%, 16rem);
  border: 1px solid var(--border);
  border-radius: calc(var(--radius) * 1.5);
  background: var(--house), var(--ice);
}

.banner select { width: auto }
#now { scroll-margin-top: 4rem }

.latest { display: flex; align-items: center; gap: .6rem; color: inherit; text-decoration: none }
.latest svg { flex: none; color: var(--primary-text) }
.latest span { overflow: hidden; text-overflow: ellipsis; white-space: nowrap }
.latest:hover span { text-decoration: underline }
.latest small { flex: none; color: var(--muted-foreground) }
.game.elsewhere { opacity: .3 }
.notice p { margin: .2rem 0 0; font-weight: 500; white-space: pre-line; overflow-wrap: anywhere }
.cards { display: grid; grid-template-columns: repeat(auto-fill, minmax(15.5rem, 1fr)); gap: .6rem }

.nudge {
  position: fixed;
  inset: auto 1rem 1.25rem auto;
  z-index: 10;
  display: flex;
  align-items: center;
  gap: .5rem;
  padding: .7rem 1.1rem;
  border-radius: 2rem;
  background: #facc15;
  box-shadow: 0 4px 16px #0003;
  color: #1c1917;
  font-weight: 600;
  text-decoration: none;
}

@media (width < 48rem) { .nudge { bottom: 5rem } }

@media print {
  .nudge, .latest, .banner select { display: none }
  .game.elsewhere { border-style: dashed; opacity: 1 }
}
