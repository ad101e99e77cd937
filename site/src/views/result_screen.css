.result { display: grid; grid-template-columns: minmax(0, 7fr) minmax(0, 5fr); align-items: start; gap: 1.25rem }
.total { grid-column: 1 / -1; display: grid; gap: 0.6rem }
.advice { display: grid; gap: 1.25rem }
.leavers { display: grid; gap: 0.5rem; overflow-wrap: anywhere }

@media (width < 60rem) {
  .result { grid-template-columns: minmax(0, 1fr) }
}
