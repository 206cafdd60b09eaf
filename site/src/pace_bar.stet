// A bar of what's sold and what's projected, with a mark where last year ended.
import ./pace { Pace }

// `scale` is the number of rooms that would fill the bar.
pub view PaceBar(pace: Pace, scale: Int) {
  <span class="bar" aria-hidden="true">
    // The hatched part is what's still to come, or else what's expected to be canceled.
    <i
      class="changing"
      style.width="{length(max(pace.sold, pace.projected), scale)}%"
      class.falling={pace.still_to_come() < 0}
    ></i>
    <i class="sold" style.width="{length(min(pace.sold, pace.projected), scale)}%"></i>
    <i class="mark" style.left="{length(pace.final_last_year, scale)}%"></i>
  </span>
}

pub view PaceBarKey() {
  <ul class="legend">
    <li><i class="key sold"></i>"Sold"</li>
    <li><i class="key changing"></i>"To come"</li>
    <li><i class="mark"></i>"Last year’s end"</li>
  </ul>
}

fn length(rooms: Int, scale: Int) -> F64 { min(100.0 * F64(rooms) / F64(max(scale, 1)), 100.0) }
