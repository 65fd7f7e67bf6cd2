.day { display: grid; gap: .6rem }
.day h2 { font-size: 1.1rem }

.ice {
  overflow-x: auto;
  padding: .25rem .75rem .75rem;
  border: 1px solid var(--border);
  border-radius: calc(var(--radius) * 1.5);
  background: var(--ice);
}

.strip-names, .session {
  display: grid;
  grid-template-columns: 3.25rem repeat(var(--strips), minmax(11.5rem, 1fr));
  gap: .6rem;
}

.strip-names { padding-top: .5rem; color: var(--muted-foreground); font-size: .8rem; font-weight: 600; text-align: center }
.session { padding-top: .6rem }
.session h3 { padding-top: .45rem; font-size: 1rem; font-variant-numeric: tabular-nums }
.start { display: flex; flex-wrap: wrap; align-content: start; align-items: baseline; gap: 0 .75rem; font-size: .8rem }
.slot { display: grid; gap: .4rem }

@media screen and (min-width: 48rem) {
  .staggered .slot { grid-area: 1 / var(--column); grid-template-rows: auto 1fr; gap: .15rem }
  .slot :global(.strip) { position: absolute; clip-path: inset(50%) }
}

@media screen and (width < 48rem) {
  .strip-names, .vacant, .repeated { display: none }
  .session { grid-template-columns: minmax(0, 1fr); gap: .4rem }
}

/* Paper has no room for a column for each strip, so a session's cards wrap, and each gives its own time and strip. */
@media print {
  .day, .ice { display: block }
  .day h2 { break-after: avoid }
  .ice { overflow: visible; padding: 0; border: 0; background: none }
  .strip-names, .vacant, .start, .slot h3 { display: none }
  .session { grid-template-columns: repeat(auto-fill, minmax(10.25rem, 1fr)); gap: .3rem; break-inside: avoid }
  .slot { grid-template-columns: minmax(0, 1fr) }
}
