.history { margin: 0; padding: 0 }
li { position: relative; display: flex; align-items: start; gap: 0.875rem; margin: 0; padding-bottom: 1.25rem }
li:not(:last-child)::before {
  content: "";
  position: absolute;
  inset-block: 2.5rem 0.25rem;
  inset-inline-start: 1.0625rem;
  border-inline-start: 2px solid var(--border);
}

.entry { display: grid; flex: 1; justify-items: start; min-width: 0 }
.entry small { overflow-wrap: anywhere }
.entry p { margin-block: 0.25rem; overflow-wrap: anywhere; white-space: pre-line }
.struck .medal { --tone: var(--muted-foreground) }
.struck :is(strong, p) { color: var(--muted-foreground); text-decoration: line-through }
