// The parts that every lane of the chart has.
import ../drawing/axes { Scale }
import ../state/focus

// A drawing in the units of drawing/shapes, which is stretched to fill its box.
pub view Plot(children: view(), ...svg) {
  hidden_part = focus.viewport.start - F64(focus.visible.first)
  <svg
    viewBox="{hidden_part} 0 {focus.viewport.days} 100"
    preserveAspectRatio="none"
    aria-hidden="true"
    ...
  >
    children()
  </svg>
}

// A line across the lane at an amount, with its label in the margin.
pub view Level(scale: Scale, amount: Int, label: Str) {
  <div class="level" class.zero={amount == 0} style.top="{scale.depth(amount)}%">
    <span>{label}</span>
  </div>
}
