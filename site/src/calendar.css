/* site/layout.css spaces it. */
.calendar { position: relative; display: flex; list-style: none }

/* The line is the bottom edge of an ellipse, and each cloth is lowered to meet it. */
.calendar::before {
  content: "";
  position: absolute;
  inset: -0.75rem 0 auto;
  height: 1.5rem;
  border-bottom: 2px solid #a67c4e;
  border-radius: 0 0 50% 50% / 0 0 100% 100%;
}

li {
  position: relative;
  display: grid;
  place-content: start center;
  width: min(2.55rem, 10.5vw);
  height: 2.9rem;
  margin: 0;
  padding-top: 0.4rem;
  border: 1px solid var(--border);
  border-radius: 2px 2px 7px 7px;
  background: var(--card);
  color: var(--muted-foreground);
  font-size: 0.72rem;
  line-height: 1.25;
  text-align: center;
  translate: 0 0.42rem;
}

li:is(:nth-child(1), :nth-child(7)) { translate: 0 -0.12rem }
li:is(:nth-child(2), :nth-child(6)) { translate: 0 0.22rem }
li:is(:nth-child(3), :nth-child(5)) { translate: 0 0.37rem }

li::before {
  content: "";
  position: absolute;
  inset: -0.35rem calc(50% - 2px) auto;
  height: 0.65rem;
  border-radius: 2px;
  background: #a67c4e;
}

.scored {
  border-color: transparent;
  background: linear-gradient(var(--sky-top), var(--sky-bottom)) border-box;
  color: #2b3150;
}

li[aria-current] { outline: 2px solid var(--primary); font-weight: 700 }
strong { font: 700 1.05rem/1.1 var(--font-heading) }

.cover { position: absolute; inset: -1px; width: auto; border-radius: inherit; background: none }
.cover:hover, .practised { box-shadow: 0 0 0 3px var(--practice) }
