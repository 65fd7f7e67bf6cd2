.scroller {
  overflow-x: auto;
  padding: 1rem;
  border: 1px solid var(--border);
  border-radius: calc(var(--radius) * 1.5);
  background: var(--ice);
}

.tree { position: relative; width: var(--width); height: var(--height); margin-inline: auto }
.tree > svg { width: 100%; height: 100% }
path { fill: none; stroke: var(--muted-foreground); stroke-width: .1; opacity: .6 }
.node { position: absolute; display: grid; grid-template-columns: minmax(0, 1fr); width: var(--width); height: var(--height) }

/* A tree can be any width, so on paper its cards wrap, in the order of their numbers. */
@media print {
  .scroller { overflow: visible; padding: 0; border: 0; background: none }
  .tree { display: grid; grid-template-columns: repeat(auto-fill, minmax(13rem, 1fr)); gap: .3rem; width: auto; height: auto }
  .tree > svg { display: none }
  .node { position: static; width: auto; height: auto; break-inside: avoid }
}
