// The figures and the curves for the chosen nights.
import ./chart { Chart }
import ./days { Span }
import ./hotels { Scope }
import ./like_nights
import ./outlook { Outlook }
import ./pace { Pace }
import ./projected_range { ProjectedRange }
import ./verdict { Verdict }
import ./wording { percent, projected_percent, signed }

pub view PacePanel(outlook: Outlook, scope: Scope, span: Span) {
  live pace = outlook.pace(scope, span)
  live range = outlook.range(scope, span)
  live empty = outlook.left_empty(scope, span)
  live compared = if like_nights.shared_days_back(outlook.aside, scope, span) is some(ago) {
    wording.nights_with_year(Span { first: span.first - ago, last: span.last - ago })
  } else {
    "a mix of last year’s weeks"
  }

  live unmatched = scope.hotels().filter_map(hotel => {
    match like_nights.with_none_ordinary(outlook.aside, hotel, span) {
      [] => none
      [night] => some("{hotel.label} ({wording.night(night)})")
      nights => some("{hotel.label} ({nights.size} nights)")
    }
  })

  live may_be_unmatched = scope.hotels().any(hotel => {
    not like_nights.with_none_ordinary(outlook.aside, hotel, outlook.nights()).is_empty()
  })

  <section class="panel pace" class.roomy={@may_be_unmatched} id="pace">
    <header>
      <h2>{wording.nights(span)}</h2>
      <Verdict pace={@pace}/>
      <p class="hint">
        <strong>{wording.scope(scope)}</strong>
        ", against {@compared}"
      </p>
    </header>
    if not @unmatched.is_empty() {
      <p class="hint unmatched" role="status">
        <strong>"No ordinary night to compare with"</strong>
        ": {@unmatched.join(", ")}. All five like nights are set aside, so all five are used."
      </p>
    }
    <Figures pace={@pace} range={@range} empty={@empty} is_one_channel={scope.channel is not none}/>
    <Chart
      curves={outlook.curves(scope, span)}
      nearest={span.first - outlook.today}
      furthest={span.last - outlook.today}
      sold={if span.size() > 1 { @pace.sold } else { none }}
      available={if scope.channel is none { @pace.available } else { none }}
    />
  </section>
}

view Figures(pace: Pace, range: ProjectedRange?, empty: Int, is_one_channel: Bool) {
  <dl class="figures">
    <div>
      <dt>"Sold so far"</dt>
      <dd>{pace.sold.with_commas()}</dd>
      <dd class="toned {pace.standing().name}">
        "{wording.difference(pace.gap())} at this point last year"
      </dd>
    </div>
    <div>
      <dt>"Still to come"</dt>
      <dd>{signed(pace.still_to_come())}</dd>
      <dd>"Usual late bookings, less cancellations"</dd>
    </div>
    <div class.no-range={range is none}>
      <dt>"Projected to fill"</dt>
      <dd>"{projected_percent(pace)}%"</dd>
      <dd>"Of the rooms."</dd>
      if range is some(ends) {
        <dd class="range">
          <span>"Low {percent(ends.low, pace.available)}%,"</span>
          " "
          <span>"high {percent(ends.high, pace.available)}%"</span>
        </dd>
      }
      <dd>"Last year ended at {percent(pace.final_last_year, pace.available)}%"</dd>
    </div>
    <div>
      <dt>"Left empty"</dt>
      <dd>{empty.with_commas()}</dd>
      <dd>
        "Of {pace.available.with_commas()} room nights"
        if is_one_channel { ", after all channels" }
      </dd>
    </div>
  </dl>
}
