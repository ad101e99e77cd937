.interviews { display: grid; grid-template-columns: minmax(0, 1fr) 18rem; align-items: start; gap: 1.25rem }
.side { display: grid; gap: 1.25rem }

@media (width < 68rem) {
  .interviews { grid-template-columns: minmax(0, 1fr) }
}
