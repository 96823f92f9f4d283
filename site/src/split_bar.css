.bar { display: flex; gap: 2px; min-width: 7rem; height: 0.5rem; overflow: hidden; border-radius: 0.375rem }
.bar.large { height: 1.75rem }
.bar span { min-width: 3px; background: var(--tone); print-color-adjust: exact }

.legend { display: flex; flex-wrap: wrap; gap: 0.75rem 3rem }
.legend > div { display: block }
dt { display: flex; align-items: center; gap: 0.5rem; color: var(--muted-foreground) }
dt::before { content: ""; width: 0.625rem; height: 0.625rem; border-radius: 3px; background: var(--tone); print-color-adjust: exact }
dd { margin: 0; font-size: 1.25rem; font-weight: 600 }
dd small { font-size: 0.875rem; font-weight: 400 }
