.lane {
  display: grid;
  flex: 1 1 13rem;
  gap: 0.625rem;
  align-content: start;
  padding: 0.75rem;
  border-radius: calc(var(--radius) * 1.8);
  background: color-mix(in srgb, var(--tone) 7%, var(--background));
}
.lane > .row { flex-wrap: nowrap }
h2 { color: var(--tone); font-size: 1.0625rem }
.count { padding-inline: 0.5rem; color: var(--tone); font-weight: 700 }
.none { padding: 1rem 0.5rem; text-align: center }

.card { display: grid; gap: 0.125rem; padding: 0.75rem 0.875rem; border-radius: var(--radius) }
.card > * { margin: 0 }
.card > .row:has(:global(*)) { margin-top: 0.625rem }
.card :global(button) { color: var(--tone); background: color-mix(in srgb, var(--tone) 11%, var(--card)); font-weight: 600 }
.card :global(button:hover) { color: var(--card); background: var(--tone) }
.who { display: flex; justify-content: space-between; gap: 0.5rem }
.who a { color: inherit; font-weight: 600; text-decoration: none; overflow-wrap: anywhere }
.who a:hover { text-decoration: underline }
.phone { font-size: 0.8125rem; overflow-wrap: anywhere }
