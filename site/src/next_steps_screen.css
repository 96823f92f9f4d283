.lanes {
  display: grid;
  grid-template-columns: repeat(auto-fit, minmax(min(14rem, 100%), 1fr));
  gap: 1rem;
}
.getting-started ol { display: grid; gap: 0.5rem; padding-inline-start: 1.5rem; list-style: decimal }
