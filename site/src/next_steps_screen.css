.lanes { display: flex; flex-wrap: wrap; gap: 1rem }
.getting-started ol { display: grid; gap: 0.5rem; padding-inline-start: 1.5rem; list-style: decimal }
