// The box around the picture and whatever lies over it, in the week and in practice. presses.stet
// guards just what's inside one from a double press or a pinch, and site/layout.css places it.

pub const selector = ".frame"

pub view Frame(children: view()) {
  <div class="frame">children()</div>
}
