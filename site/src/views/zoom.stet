// The controls that choose which days are on the chart.
import icons { Icon }
import widgets/range_slider { Range }

import ../drawing/viewport { Viewport }
import ../rules/calendar { Period }
import ../state/focus
import ../state/pick
import ../words

table Preset  | label: Str    | days: F64 {
  year        | "Year"        | 365.0
  season      | "Season"      | 120.0
  month       | "Month"       | 31.0
  market_days | "Market days" | 14.0
}

pub view ZoomButtons() {
  <div class="segmented" role="group" aria-label="Zoom">
    <button class="small" aria-pressed={focus.shows_all} on.click={focus.show_all()}>"All"</button>
    for preset in Preset.all {
      if preset.days >= F64(focus.span.length()) { continue }
      <button
        class="small"
        aria-pressed={focus.viewport.days == preset.days}
        on.click={focus.zoom_to(preset.days, pick.day)}
      >
        {preset.label}
      </button>
    }
  </div>
  <button
    class="small icon ghost"
    aria-label="Zoom out"
    disabled={focus.shows_all}
    on.click={focus.zoom_to(focus.viewport.days * 2.0, pick.day)}
  >
    <Icon name={icons.zoom_out}/>
  </button>
  <button
    class="small icon ghost"
    aria-label="Zoom in"
    disabled={focus.viewport.days <= viewport.fewest_days}
    on.click={focus.zoom_to(focus.viewport.days / 2.0, pick.day)}
  >
    <Icon name={icons.zoom_in}/>
  </button>
  <small class="in-view muted">{words.period(focus.visible)}</small>
}

// The whole span as a slider, whose thumbs are the ends of the chart.
pub view Overview() {
  live visible = Range { low: focus.visible.first, high: focus.visible.last }

  // The slider edits a var, which has to follow the chart's other controls too.
  var thumbs = @visible

  task follow_chart {
    restart on @visible, @thumbs

    @thumbs = @visible
  }

  <range_slider.Slider
    aria-label="Days in view"
    low_label="First day in view"
    high_label="Last day in view"
    min={focus.span.first}
    max={focus.span.last}
    value={edit @thumbs}
    on.input={focus.show(Viewport.of(Period.between(@thumbs.low, @thumbs.high)))}
  />
}
