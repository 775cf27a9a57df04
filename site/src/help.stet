import widgets/dialog
import widgets/shortcuts { KeyCaps }
import ./rules/marks

pub view Help(on.close) {
  <dialog.Dialog aria-label="How to play" on.close={on.close()}>
    <div class="help">
      // With the focus up here, a small screen opens at the top and not at the button.
      <h2 tabindex="-1" autofocus>"How to play"</h2>
      <p>
        "The ruler shows how long the rope is, and where along it each garment is pegged."
        " Draw the shape that you think the loaded line will take, and then let go of the rope."
      </p>
      <p>
        "Drag to draw freehand, and draw over any part to redo it."
        " Or tap to pin a corner, which you can then drag. The dots are a metre apart."
      </p>
      <h3>"The marks"</h3>
      <dl>
        <dt class="depth">"Depth, {marks.for_depth}"</dt>
        <dd>"How far the line sinks. Within {marks.exact_depth} cm is spot on."</dd>
        <dt class="low-point">"Low point, {marks.for_low_point}"</dt>
        <dd>
          "Where it's lowest. Within {marks.exact_low_point} cm is spot on."
          " A sketch that dips {marks.level_depth} cm or less below the lower post has no low point,"
          " and earns nothing for it."
        </dd>
        <dt class="kinks">"Kinks, {marks.for_kinks}"</dt>
        <dd>
          "A corner for each garment that plainly bends the rope."
          " A smooth curve earns nothing for kinks."
          " A stray corner costs {marks.per_stray}."
        </dd>
      </dl>
      <h3>"Practice"</h3>
      <p>
        "Once a day's sketch is handed in, you can practise its line, from its verdict, its tag in"
        " the calendar or its postcard. Change the rope and the weights, drag the pegs along the"
        " ruler, and peg washing on or take it off. Then sketch it, or just let go and watch."
      </p>
      <p>
        "A changed line is compared with the day's, which shows faintly. One with no clear low point"
        " is marked out of {marks.for_depth + marks.for_kinks}, and one that would hang too near the"
        " ground can't be let go. Practice isn't saved, and never changes your week."
      </p>
      <p>
        "“Copy link” gives you a link to the line as you've set it up, with no sketch or score."
        " It opens that line in practice, for anyone who has handed in that day's sketch."
      </p>
      <h3>"With a keyboard"</h3>
      <dl>
        <dt>"Arrow keys"</dt>
        <dd>"Move the pencil, once you've tabbed to the picture. Shift moves it a metre."</dd>
        <dt><KeyCaps keys="space"/></dt>
        <dd>"Pin a corner."</dd>
        <dt><KeyCaps keys="enter"/></dt>
        <dd>"Let go of the rope."</dd>
        <dt><KeyCaps keys="mod+z"/></dt>
        <dd>"Undo."</dd>
      </dl>
      <button class="primary" on.click={on.close()}>"Back to the washing"</button>
    </div>
  </dialog.Dialog>
}
