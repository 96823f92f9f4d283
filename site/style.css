@import "stet/look";

@palette { color: #7b3458; gray: warm }

:root {
  --font-heading: "Iowan Old Style", Charter, "Bitstream Charter", Georgia, serif;
  --font-size: 15px;
  --radius: 0.625rem;
  --background: light-dark(#fdfbf7, #171413);
}

h1 { font-size: 1.875rem; overflow-wrap: anywhere }
h2 { font-size: 1.1875rem }

/* Each step has one color, wherever it's shown. */
.tone-thank { --tone: light-dark(#b4480f, #f5a26f) }
.tone-update { --tone: light-dark(#2563a8, #8ab8f0) }
.tone-ask { --tone: light-dark(#2b7349, #7ccb9b) }
.tone-gift { --tone: var(--primary-text) }
.tone-quiet { --tone: var(--muted-foreground) }

/* An icon in a circle of its step's color. */
.medal {
  display: inline-grid;
  flex: none;
  place-items: center;
  width: 2.25rem;
  height: 2.25rem;
  border-radius: 50%;
  color: var(--tone);
  background: color-mix(in srgb, var(--tone) 14%, var(--card));
}

.badge.toned { color: var(--tone); background: color-mix(in srgb, var(--tone) 11%, var(--card)) }

.brand { font-family: var(--font-heading); font-size: 1.0625rem; line-height: 1.2; white-space: normal }
.me, .me a { flex-wrap: nowrap; color: inherit; text-decoration: none }
.signed-out { visibility: hidden }

.field { display: grid; gap: 0.25rem; align-content: start }
.pair { display: grid; grid-template-columns: repeat(auto-fit, minmax(11rem, 1fr)); gap: 1rem; align-items: start }
.form-dialog { width: 32rem }
.form-dialog > h2 { margin-bottom: 1rem; overflow-wrap: anywhere }
.form-dialog form > p { margin: 0 }
.unthanked > * { margin-block: 0.25rem; overflow-wrap: anywhere }
.skipped { display: grid; gap: 0.25rem }
.skipped p { max-height: 6rem; margin: 0; overflow-y: auto; overflow-wrap: anywhere }
.field input[role=combobox] { width: 100% }

/* The donor table wraps, and in a narrow window tightens, so that its last column stays in view. */
.donor-table .wrap { overflow-wrap: anywhere }

@media (48rem <= width < 80rem) {
  .donor-table :is(th, td) { padding-inline: 0.5rem }
  .donor-table .wrap { min-width: 6rem }
  .donor-table :is(thead button, .badge) { line-height: 1.25; text-align: start; white-space: normal }
  .donor-table .badge { padding-block: 0.1875rem }
}

/* On a phone, toasts stay clear of the nav. */
@media (width < 48rem) {
  .toasts { --toasts-inset: auto 1rem 4.5rem auto }
}
