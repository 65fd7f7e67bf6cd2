@import "stet/look";

/* The build works out the page's colors from this one. `stet doc PAGE-PARTS.look` has the other settings, and the classes. */
@palette { color: #1d5fa8; gray: cool }

.sign-in { width: 100%; max-width: 24rem; margin-inline: auto }
.signed-out { visibility: hidden }
.sign-in-again { width: 26rem; border: 0; background: none; box-shadow: none }
.sign-in-again[open] { display: grid; gap: 1rem }
.sign-in-again > .row { order: -1 }
.sign-in-again::backdrop { background: var(--background) }
fieldset[name=code] { display: contents }

/* The rings that the stones are thrown at. */
.house {
  display: inline-block;
  flex: none;
  width: 1.5em;
  aspect-ratio: 1;
  border-radius: 50%;
  background: radial-gradient(closest-side, #fff 16%, #d0342c 19% 42%, #fff 45% 68%, #1d5fa8 71%);
}

.desk { display: flex; gap: 1.25rem; overflow-x: auto; border-bottom: 1px solid var(--border) }
.desk a { padding: .4rem 0 .55rem; color: var(--muted-foreground); font-weight: 500; text-decoration: none }
.desk a[aria-current] { color: var(--foreground); box-shadow: inset 0 -2px var(--primary) }

/* A footer's button that shouldn't be pressed by mistake for its neighbors. */
.apart { margin-inline-end: auto }
