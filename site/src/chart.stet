// The booking curves of the chosen nights, beside last year's.
import ./demand { Curves }
import ./plot { Axis }
import ./reservations { max_lead }
import ./wording

// The chosen nights are from `nearest` to `furthest` days away. `sold` is none for one night, whose
// solid line ends at that figure. `available` is none when the curves are one channel's, which
// would be dwarfed by it.
pub view Chart(curves: Curves, nearest: Int, furthest: Int, sold: Int?, available: Int?) {
  live axis = Axis.reaching(max(plot.peak(curves), max(sold else 0, available else 0)))

  <figure>
    <ul class="legend">
      <li class="unit">
        if nearest == furthest { "Rooms sold" } else { "Room nights sold" }
      </li>
      <li><i class="key sold"></i>"This year"</li>
      <li><i class="key projected"></i>"Projected"</li>
      <li><i class="key last-year"></i>"Last year"</li>
    </ul>
    <div class="plot">
      <Today nearest={nearest} furthest={furthest}/>
      <Axes axis={@axis}/>
      <Levels
        axis={@axis}
        sold={sold}
        available={available}
        start={plot.label_start(nearest, furthest)}
      />
      <Lines curves={curves} top={@axis.top} furthest={furthest}/>
      <Dots curves={curves} axis={@axis} lead={0}/>
      <Probe curves={curves} axis={@axis} nearest={nearest} furthest={furthest}/>
    </div>
    <figcaption>
      <strong>"Days before arrival"</strong>
      if nearest < furthest {
        " · In the band, nearer nights are known and later ones projected"
      }
    </figcaption>
  </figure>
}

// One night is at one point on its curve today, and several are spread over a band.
view Today(nearest: Int, furthest: Int) {
  middle = (plot.across(nearest) + plot.across(furthest)) / 2.0

  <div
    class="today"
    style.left="{plot.across(furthest)}%"
    style.right="{100.0 - plot.across(nearest)}%"
  ></div>

  // Moving back by the same share of its own width keeps the label inside the plot.
  <div class="today-label" style.left="{middle}%" style.translate="{-middle}%">
    if nearest == furthest {
      "Today: {nearest.with_noun("day", "days")} to go"
    } else {
      "Today: {nearest}–{furthest} days to go"
    }
  </div>
}

view Axes(axis: Axis) {
  for rooms in axis.ticks() {
    <div class="rooms-tick" style.bottom="{axis.height_of(rooms)}%">
      <span>{rooms.with_commas()}</span>
    </div>
  }
  for lead in 0..=max_lead by 15 {
    <span class="lead-tick" style.left="{plot.across(lead)}%">"{lead}"</span>
  }
}

// Each label is above its line. If the two lines are close, the lower one's goes under it.
view Levels(axis: Axis, sold: Int?, available: Int?, start: F64?) {
  if available is some(rooms) {
    is_under = sold is some(other) and other > rooms and axis.are_close(rooms, other)
    <div class="level capacity" style.bottom="{axis.height_of(rooms)}%">
      <Label name="Full" rooms={rooms} start={start} is_under={is_under}/>
    </div>
  }
  if sold is some(rooms) {
    is_under = available is some(other) and other >= rooms and axis.are_close(rooms, other)
    <div class="level sold-so-far" style.bottom="{axis.height_of(rooms)}%">
      <Label name="Sold so far" rooms={rooms} start={start} is_under={is_under}/>
    </div>
  }
}

view Label(name: Str, rooms: Int, start: F64?, is_under: Bool) {
  <span class.under={is_under} class.on-right={start is none} style.margin-left="{start else 0.0}%">
    "{name}: {rooms.with_commas()}"
  </span>
}

view Lines(curves: Curves, top: Int, furthest: Int) {
  // Turning the drawing over puts the night itself on the right, and no rooms at the bottom.
  <svg viewBox="{-max_lead} {-top} {max_lead} {top}" preserveAspectRatio="none" aria-hidden="true">
    <g transform="scale(-1 -1)">
      <polygon
        class="behind"
        points={plot.area_above(curves.last_year, curves.this_year, furthest)}
      />
      <polygon
        class="ahead"
        points={plot.area_above(curves.this_year, curves.last_year, furthest)}
      />
      <polyline class="last-year" points={plot.line(curves.last_year)}/>
      <polyline class="projected" points={plot.line(curves.this_year, to: furthest)}/>
      <polyline class="sold" points={plot.line(curves.this_year, from: furthest)}/>
    </g>
  </svg>
}

view Dots(curves: Curves, axis: Axis, lead: Int) {
  left = plot.across(lead)

  <i
    class="dot last-year"
    style.left="{left}%"
    style.bottom="{axis.height_of(curves.last_year[lead])}%"
  ></i>
  <i
    class="dot sold"
    style.left="{left}%"
    style.bottom="{axis.height_of(curves.this_year[lead])}%"
  ></i>
}

// Reads the curves out at one lead, which follows the pointer or the arrow keys.
view Probe(curves: Curves, axis: Axis, nearest: Int, furthest: Int) {
  var probed: Int? = none
  live lead = @probed else furthest
  live kind = if @lead >= furthest {
    "This year"
  } else if @lead >= nearest {
    "Partly projected"
  } else {
    "Projected"
  }

  live this_year = curves.this_year[@lead]
  live last_year = curves.last_year[@lead]

  <div
    class="probe"
    role="slider"
    tabindex="0"
    aria-label="Read the curves"
    aria-valuemin={-max_lead}
    aria-valuemax={0}
    aria-valuenow={-@lead}
    aria-valuetext="{wording.lead(@lead)}. {@kind}: {@this_year}. Last year: {@last_year}."
    on.pointerdown={@probed = plot.lead_at(event.x, event.width)}
    on.pointermove={@probed = plot.lead_at(event.x, event.width)}
    on.pointerleave={if not event.touch { @probed = none }}
    on.pointercancel={@probed = none}
    on.focus={@probed = @lead}
    on.blur={@probed = none}
    on.keydown.left.prevent={@probed = min(@lead + 1, max_lead)}
    on.keydown.right.prevent={@probed = max(@lead - 1, 0)}
  >
    if @probed is not none {
      <Dots curves={curves} axis={axis} lead={@lead}/>
      <div
        class="crosshair"
        class.late={2 * @lead < max_lead}
        style.margin-left="{plot.across(@lead)}%"
      >
        <div class="readout">
          <strong>{wording.lead(@lead)}</strong>
          <dl>
            <dt>{@kind}</dt><dd>{@this_year.with_commas()}</dd>
            <dt>"Last year"</dt><dd>{@last_year.with_commas()}</dd>
            <dt>"Gap"</dt><dd>{wording.signed(@this_year - @last_year)}</dd>
          </dl>
        </div>
      </div>
    }
  </div>
}
