// The group's warnings. They ignore what's chosen, so a card doesn't move when it's clicked.
import icons { Icon }
import ./days { Span }
import ./double_clicks { Choosers }
import ./hotels { Scope }
import ./outlook { Outlook }
import ./warnings { Warning }
import ./wording

const shown_at_first = 4

// `children` go beside the heading.
pub view WarningCards(
  outlook: Outlook,
  scope: Scope,
  span: Span,
  on.open: Warning,
  children: view(),
) {
  var shows_all = false
  live all = warnings.find(outlook)
  live count = if @shows_all { @all.size } else { min(@all.size, shown_at_first) }

  <section class="warnings">
    <header>
      <h2>"Early warnings"</h2>
      <p>
        if @all.is_empty() {
          "No hotel is behind last year on any coming night."
        } else {
          "Where a hotel is furthest behind last year. Pick one to see its curves."
        }
      </p>
      children()
      if @all.size > shown_at_first {
        <button class="link" aria-expanded={@shows_all} on.click={@shows_all = not @shows_all}>
          if @shows_all { "Show fewer" } else { "Show all {@all.size}" }
        </button>
      }
    </header>
    <Choosers class="cards">
      for i, warning in @all[..@count] key i {
        <Card
          warning={warning}
          notes={warning.notes(outlook.aside)}
          is_open={scope.hotel == warning.hotel and span == warning.span}
          on.open={on.open(warning)}
        />
      }
    </Choosers>
  </section>
}

view Card(warning: Warning, notes: List<Text>, is_open: Bool, on.open) {
  <button class="plain warning-card" aria-current={is_open} on.click={on.open()}>
    <span class="hotel">{warning.hotel.label}</span>
    <span class="shortfall">
      <Icon name={icons.flag}/>
      "{wording.signed(warning.pace.gap())} room nights"
    </span>
    <span class="line">
      "{wording.nights(warning.span)} · heading for {wording.projected_percent(warning.pace)}%"
    </span>
    <span class="line cause">
      {(["{warning.channel.label} {wording.signed(warning.channel_gap)}"] + notes).join(" · ")}
    </span>
  </button>
}
