.outlook { display: grid; grid-template-columns: repeat(2, minmax(0, 1fr)); gap: .75rem }

.outlook article {
  padding: 1rem 1.25rem;
  border: 1px solid var(--border);
  border-radius: calc(var(--radius) * 1.5);
  background: var(--card);
}

.outlook p { margin: .2rem 0 0 }
.outlook h2 { display: flex; align-items: center; gap: .5rem; font-size: .95rem }
.outlook .next { grid-column: 1 / -1; padding-block: 1.4rem; background: var(--house), var(--ice) }
.then h2 { color: light-dark(#b42318, #f59a92) }
.won h2 { color: light-dark(#15703c, #6fd49a) }

.time b { margin-inline-end: .2rem; font-size: 1.9rem; font-variant-numeric: tabular-nums; letter-spacing: -.02em }
.next .time b { font-size: 3rem; line-height: 1.1 }
.opponent, .ending { font-size: 1.1rem; font-weight: 600 }
.next .opponent { font-size: 1.35rem }
.details { display: flex; align-items: center; gap: .4rem }

@media (width < 40rem) {
  .outlook { grid-template-columns: minmax(0, 1fr) }
  .outlook .next { background: var(--ice) }
}
