.features { display: grid; gap: 0.5rem; overflow-wrap: anywhere }
.list li { padding-block: 0.35rem }
