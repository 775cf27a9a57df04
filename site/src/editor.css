.editor { outline: none }
ol { margin: 0; padding: 0; list-style: none }

.part {
  position: relative;
  display: grid;
  grid-template-columns: repeat(2, minmax(0, 1fr));
  gap: 0.3rem 0.4rem;
  margin: 0;
  padding: 0.35rem 0 0.5rem;
  border-top: 1px solid var(--border);
}

h3, .whole { grid-column: 1 / -1 }
h3 { font-size: 1rem; line-height: 1.6rem }
.part > :is(button, select) { height: 2.4rem }
.part > .take-off { position: absolute; inset: 0.1rem 0 auto auto; width: 2.3rem; height: 2.1rem }

.stepper {
  display: flex;
  height: 2.4rem;
  border: 1px solid var(--border);
  border-radius: var(--radius);
  background: var(--card);
}

.stepper button { flex: none; width: 2.2rem; height: 100%; touch-action: manipulation }
.stepper span { font-size: 0.85rem }
.stepper:has(input:focus) { outline: 2px solid var(--primary) }

label {
  display: flex;
  flex: 1;
  align-items: baseline;
  align-self: center;
  justify-content: center;
  gap: 0.15rem;
  min-width: 0;
}

input {
  width: 2.3rem;
  height: auto;
  min-height: 0;
  padding: 0.2rem 0;
  border: none;
  outline: none;
  background: none;
  box-shadow: none;
  font-size: 1rem;
  font-weight: 600;
  text-align: end;
  appearance: textfield;
}

input::-webkit-inner-spin-button { display: none }
