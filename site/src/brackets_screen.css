.scroller {
  overflow-x: auto;
  padding: 1rem;
  border: 1px solid var(--border);
  border-radius: calc(var(--radius) * 1.5);
  background: var(--ice);
}

.tree { position: relative; margin-inline: auto }
.tree > svg { width: 100%; height: 100% }
path { fill: none; stroke: var(--muted-foreground); stroke-width: .1; opacity: .6 }
.node { position: absolute; display: grid; grid-template-columns: minmax(0, 1fr) }
