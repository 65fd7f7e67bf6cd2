h2, h3 { font-size: 1rem }
.early { padding-top: .6rem; border-top: 1px solid var(--border) }
.answers { display: grid; grid-template-columns: repeat(auto-fill, minmax(13rem, 1fr)); gap: .5rem; margin: .4rem 0 0; padding: 0; list-style: none }
.answers li { display: grid; align-content: start; margin: 0; padding: .4rem .65rem; border-radius: var(--radius); background: var(--ice); font-size: .875rem }
q { color: var(--muted-foreground); overflow-wrap: anywhere }
