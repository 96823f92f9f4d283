aside { align-self: start }
.facts { display: grid; grid-template-columns: 1fr; gap: 0.875rem }
.facts > div { display: block }
dt { color: var(--muted-foreground); font-size: 0.8125rem }
dd { margin: 0; overflow-wrap: anywhere; white-space: pre-line }

/* On a phone, the number to call comes before a long history. */
@media (width < 40rem) {
  aside { order: -1 }
}
