.headline strong { color: var(--primary-text); font-family: var(--font-heading); font-size: 1.5rem }
.headline, .headline + p { margin: 0 }

.figure { --gap: 1.25rem; padding: 1.5rem }
.figure .headline { font-size: 1.125rem }
.figure .headline strong { display: block; font-size: 3.25rem; line-height: 1.15 }

.banner { display: grid; gap: 0.625rem; padding: 0.75rem 1.125rem 1rem; color: inherit; text-decoration: none }
.banner:hover { border-color: var(--primary) }

#shares, #owed { --gap: 0.5rem; margin-top: 2.25rem }
