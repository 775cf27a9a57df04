.scene {
  border-radius: 14px;
  box-shadow: 0 1px 2px #0002, 0 8px 28px #0002;
  user-select: none;
  -webkit-user-select: none;
}

.scene:focus:not(:focus-visible) { outline: none }
.sketching { cursor: crosshair; touch-action: none }

/* The labels would be too small to read if they shrank with the picture. */
@container (width < 700px) { .scene { --enlarge: 1.3 } }
@container (width < 480px) { .scene { --enlarge: 1.7 } }
