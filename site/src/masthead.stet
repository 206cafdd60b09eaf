// The bar across the top, and the explanation that opens from it.
import icons { Icon }
import widgets/dialog
import ./days { Day, Span }
import ./pace { min_gap_percent, min_gap_rooms }
import ./wording

pub view Masthead(today: Day) {
  var is_explaining = false

  <header class="masthead">
    <span class="logo"><Icon name={icons.moon_star}/>"Nightjar Inns"</span>
    <h1>"Booking pace"</h1>
    <p>"Invented reservations, as of {wording.nights_with_year(Span.single(today))}"</p>
    <button class="small" on.click={@is_explaining = true}>"How it works"</button>
  </header>
  if @is_explaining { <Explanation on.close={@is_explaining = false}/> }
}

view Explanation(on.close) {
  <dialog.Dialog class="explanation" aria-label="How the pace is worked out" on.close={on.close()}>
    <h2 tabindex="-1" autofocus>"How the pace is worked out"</h2>
    <dl>
      <dt>"Rooms sold"</dt>
      <dd>"A stay counts once for each of its nights, but not for the day of departure."</dd>
      <dt>"Last year"</dt>
      <dd>
        "Each night is compared with the same weekday 52 weeks ago, at the same number of days "
        "before it. That includes reservations that were live then and were canceled later."
      </dd>
      <dt>"The projection"</dt>
      <dd>
        "To what’s sold, we add what five like nights gained on average from this point, less "
        "their cancellations. They are last year’s matching night and its weekday for two weeks on "
        "each side. If a hotel would overflow, its channels share the rooms that are left."
      </dd>
      <dt>"The low and the high"</dt>
      <dd>
        "The low is what’s sold plus the least that one of those like nights gained, and the high "
        "is what’s sold plus the most. If the projection falls outside them, the nearer one moves "
        "to meet it. Neither goes past full, or below empty. For several nights or hotels, the "
        "lows are added up, and so are the highs. They’re for whole hotels, so they’re left out "
        "when a channel is chosen. A night can still end outside the range."
      </dd>
      <dt>"Nights set aside"</dt>
      <dd>
        "Set last year’s unusual nights aside with the button beside the warnings. Each hotel’s "
        "night is then compared with the first of 52, 53, 51, 54 or 50 weeks ago that isn’t set "
        "aside, and the projection averages only the like nights that are left. If all five are "
        "set aside, the night is worked out as if none were. A dark corner marks a night that’s "
        "compared with another week. Point at it, or press its date in the table, to see why."
      </dd>
      <dt>"Keeping and sharing the list"</dt>
      <dd>
        "The list is saved in this browser. Whenever nights, a hotel or a channel are chosen, the "
        "address carries the list too, even an empty one, so a link shows your figures. With "
        "nothing chosen and a list that has always been empty, the address stays plain. An "
        "address with no list uses the saved one of whoever opens it. Opening a link never "
        "changes your saved list, unless you pick “Add to mine”."
      </dd>
      <dt>"Flags"</dt>
      <dd>
        "A night is behind when it has sold at least {min_gap_percent}% less, and at least "
        "{min_gap_rooms} rooms fewer, than at this point last year. Totals follow the same rule."
      </dd>
      <dt>"The curves"</dt>
      <dd>
        "The line is solid as far as every chosen night has got. In the shaded band, the nearer "
        "nights are known and the rest are projected. The dotted line counts an overbooked night "
        "as no more than full."
      </dd>
      <dt>"Choosing nights"</dt>
      <dd>
        "Click or drag on the calendar, or use the arrow keys. Hold Shift to extend the choice. "
        "With a finger, begin the drag sideways."
      </dd>
    </dl>
    <button class="primary" on.click={on.close()}>"Close"</button>
  </dialog.Dialog>
}
