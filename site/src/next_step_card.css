.next-step { display: grid; gap: 1.5rem; margin-bottom: 1.75rem; padding: 1.5rem }
.lead { display: flex; flex-wrap: wrap; align-items: center; justify-content: space-between; gap: 1rem }
.lead small { color: var(--muted-foreground); font-weight: 600 }
.lead h2 { margin-block: 0.125rem; color: var(--tone); font-family: var(--font-heading); font-size: 1.625rem }

.path { display: grid; grid-template-columns: repeat(4, 1fr); margin: 0; padding: 0 }
.path li { position: relative; display: grid; align-content: start; margin: 0 }
.path strong { margin-top: 0.5rem }
.path li:not(.done, [aria-current]) { --tone: var(--muted-foreground) }
.path .done .medal { color: var(--card); background: var(--tone) }
.path [aria-current] .medal { box-shadow: 0 0 0 2px var(--tone) }

/* This is the line to the next stage. */
.path li:not(:last-child)::after {
  content: "";
  position: absolute;
  inset: 1.0625rem 0.625rem auto 2.875rem;
  border-top: 2px dashed var(--border);
}
.path li.done::after { border-top: 2px solid color-mix(in srgb, var(--tone) 45%, var(--card)) }

@media (width < 40rem) {
  .path { grid-template-columns: 1fr; gap: 0.75rem }
  .path li { grid-template-columns: auto 1fr; column-gap: 0.75rem; align-items: center }
  .path .medal { grid-row: span 2 }
  .path strong { margin: 0 }
  .path li::after { display: none }
}
