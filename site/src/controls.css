.buttons { display: flex; gap: 0.5rem }
button { min-width: var(--button-height); height: var(--button-height); font-size: 1rem }
.primary { flex: 1 }
