.study { display: grid; gap: 0.5rem }
.study p { font-size: 0.875rem }
.buttons { display: grid; grid-template-columns: 1fr 1fr; gap: 0.4rem }
