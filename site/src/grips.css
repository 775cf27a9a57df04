.grip {
  position: absolute;
  top: 0;
  border-radius: 8px;
  cursor: ew-resize;
  touch-action: none;
  user-select: none;
  -webkit-user-select: none;
}

.held { background: #fff5 }

/* A knob on the ruler's lower edge, which is 0.95 m down a picture that's 14 m wide. */
.grip::before {
  content: "";
  position: absolute;
  top: calc(100cqw * 0.95 / 14);
  left: 50%;
  width: max(2.2cqw, 11px);
  aspect-ratio: 1;
  border: 2px solid #fff;
  border-radius: 50%;
  background: var(--practice);
  translate: -50% -70%;
}
