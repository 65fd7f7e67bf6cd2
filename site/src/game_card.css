.game {
  position: relative;
  display: flex;
  flex-direction: column;
  gap: .15rem;
  min-width: 0;
  padding: .45rem .65rem .4rem;
  border: 1px solid var(--border);
  border-top: 3px solid var(--tint);
  border-radius: var(--radius);
  background: var(--card);
}

.game > * { margin: 0 }
.game-head, .game-foot { display: flex; align-items: center; gap: .1rem .45rem; font-size: .75rem }
.game-head b, .strip { white-space: nowrap }
.stage { overflow: hidden; color: var(--tint); font-weight: 600; text-overflow: ellipsis; white-space: nowrap }
.strip { margin-inline-start: auto; font-weight: 600 }
.game > .game-foot { flex-wrap: wrap; margin-top: auto; padding-top: .1rem }
.onward { margin-inline-end: auto; color: var(--muted-foreground) }

.entrant { display: flex; align-items: center; gap: .45rem }
.name { overflow: hidden; color: inherit; font-weight: 600; text-overflow: ellipsis; white-space: nowrap }
a.name:not(:hover) { text-decoration: none }
.shots { margin-inline-start: auto; font-weight: 700; font-variant-numeric: tabular-nums; text-decoration: none }
.when { color: var(--muted-foreground); font-size: .8rem }
.status { font-size: inherit }
.undecided, .beaten :is(.name, .shots) { color: var(--muted-foreground); font-weight: 400 }

.stone { flex: none; width: 1.15em; height: auto }
.stone.red { color: #d0342c }
.stone.yellow { color: #eab308 }
.handle { fill: none; stroke: currentColor; stroke-width: 2.4; stroke-linecap: round }
.cap { fill: currentColor }
.granite { fill: #8f9aa6 }

@media screen { .on-paper { display: none } }

@media print {
  .game { break-inside: avoid }
  .game-head { flex-wrap: wrap }
  .name, .stage { overflow: visible; overflow-wrap: anywhere; white-space: normal }
  .when { color: inherit; font-weight: 600 }
}
