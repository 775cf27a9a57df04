.buttons { grid-area: buttons; display: flex; gap: 0.5rem }
button { min-width: 2.9rem; height: 2.9rem; font-size: 1rem }
.primary { flex: 1 }
