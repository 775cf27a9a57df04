.help { display: grid; gap: 0.7rem }
h2 { font-size: 1.5rem; outline: none }
h3 { margin-top: 0.3rem; font-size: 1.1rem }
dl { display: grid; grid-template-columns: 6.5rem 1fr; gap: 0.35rem 0.8rem; margin: 0 }
dt { color: var(--aspect-text, inherit); font-weight: 600 }
dd { margin: 0 }
button { justify-self: end }
