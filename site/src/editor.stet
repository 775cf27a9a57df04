// The controls that change a line in practice.
import icons { Icon }
import ./picture/figures
import ./rules/line { Garment, Kind }
import ./rules/notches { metres_per_notch, most_notches, notch_of }
import ./rules/setup { Change, Limits, Setup, most_garments, weight_limits }

pub view Editor(setup: Setup, on.change: Change, on.start_over) {
  <section class="editor" aria-label="Change the line" tabindex="-1">
    <div class="part">
      <h3>"Rope"</h3>
      <Stepper
        label="Length of the rope"
        less="Shorten the rope"
        more="Lengthen the rope"
        unit={:metres}
        steps={setup.notches()}
        limits={setup.rope_limits()}
        on.change={on.change(:rope(value))}
      />
      <button on.click={on.start_over()}>"Start over"</button>
    </div>
    <ol aria-label="The washing, from left to right">
      // By position, so that a control keeps the focus while its peg moves.
      for index, garment in setup.line.garments key index {
        <GarmentRow setup={setup} index={index} garment={garment} on.change={on.change(value)}/>
      }
    </ol>
    <NewGarment setup={setup} on.change={on.change(value)}/>
  </section>
}

view GarmentRow(setup: Setup, index: Size, garment: Garment, on.change: Change) {
  live name = figures.name_of(garment, setup.line)

  <li class="part">
    <h3>{figures.capitalised(garment.kind.label)}</h3>
    // The next garment moves into this row, and its button mustn't pass for the one that was
    // pressed.
    <button
      key={setup.line.garments.size}
      class="ghost icon take-off"
      aria-label="Take off {@name}"
      data-tip="Take it off"
      aria-disabled={not setup.can_take_off()}
      on.click={on.change(:take_off(index))}
    >
      <Icon name={icons.x}/>
    </button>
    <Stepper
      label="Peg of {@name}"
      less="Move {@name} left"
      more="Move {@name} right"
      unit={:metres}
      steps={notch_of(garment)}
      limits={setup.peg_limits(index)}
      on.change={on.change(:peg(index, value))}
    />
    <Stepper
      label="Weight of {@name}"
      less="Make {@name} lighter"
      more="Make {@name} heavier"
      unit={:kilograms}
      steps={garment.kilograms}
      limits={weight_limits}
      on.change={on.change(:weight(index, value))}
    />
  </li>
}

view NewGarment(setup: Setup, on.change: Change) {
  var kind = Kind.socks
  var chosen = 0

  live free = List.filled_by(most_notches, notch => notch).filter(notch => setup.can_add_at(notch))
  live place = @free.min_by(notch => (notch - @chosen).abs())

  <div class="part">
    <h3>"More washing"</h3>
    if @place is some(place) {
      <select aria-label="Kind of garment" value={edit @kind}>
        for choice in Kind.all {
          <option value={choice.name}>{figures.capitalised(choice.label)}</option>
        }
      </select>
      <select aria-label="Where to peg it" value={place} on.change={@chosen = value}>
        for notch in @free {
          <option value={notch}>"at {figures.metres(F64(notch) * metres_per_notch)}"</option>
        }
      </select>
      <button class="whole" on.click={on.change(:add(@kind, place))}>"Peg it on"</button>
    } else if setup.line.garments.size == most_garments {
      <p class="whole muted">"The line takes {most_garments} garments at most."</p>
    } else {
      <p class="whole muted">"There's no free place. Move a peg, or lengthen the rope."</p>
    }
  </div>
}

table Unit  | symbol: Str | step: F64 {
  metres    | "m"         | metres_per_notch
  kilograms | "kg"        | 1.0
}

// A number to type, or to change a step at a time. It only asks, and the rules stop it at the
// limits. A button there isn't `disabled`, which would lose the keyboard's place.
view Stepper(
  label: Str,
  less: Str,
  more: Str,
  unit: Unit,
  steps: Int,
  limits: Limits,
  on.change: Int,
) {
  <div class="stepper">
    <button
      class="ghost icon"
      aria-label={less}
      aria-disabled={steps <= limits.least}
      on.click={on.change(steps - 1)}
    >
      <Icon name={icons.minus}/>
    </button>
    <label>
      <input
        type="number"
        aria-label={label}
        min={F64(limits.least) * unit.step}
        max={F64(limits.most) * unit.step}
        step={unit.step}
        value={F64(steps) * unit.step}
        on.change={on.change((value / unit.step).round().to_int_clamped())}
      />
      <span class="muted">{unit.symbol}</span>
    </label>
    <button
      class="ghost icon"
      aria-label={more}
      aria-disabled={steps >= limits.most}
      on.click={on.change(steps + 1)}
    >
      <Icon name={icons.plus}/>
    </button>
  </div>
}
