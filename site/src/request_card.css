.request {
  display: grid;
  gap: .5rem;
  padding: 1rem 1.25rem;
  border: 1px solid var(--border);
  border-radius: calc(var(--radius) * 1.5);
  background: var(--card);
}

.waiting { border-color: #eab308; background: color-mix(in srgb, #eab308 10%, var(--card)) }
h2 { display: flex; align-items: center; gap: .5rem; font-size: 1.1rem }
.request > * { margin: 0; overflow-wrap: anywhere }
blockquote { border-inline-start: 3px solid #eab308; padding-inline-start: .75rem; color: inherit }
