// The chosen nights by hotel and by channel. Each list is narrowed by the choice in the other.
import ./days { Span }
import ./hotels { Channel, Hotel, Scope }
import ./outlook { Outlook }
import ./pace { Pace }
import ./pace_bar { PaceBar, PaceBarKey }
import ./verdict { FlagIfBehind }
import ./wording

pub view Breakdown(outlook: Outlook, scope: Scope, span: Span, on.narrow: Scope) {
  live by_channel = Channel.all.map(channel => outlook.pace(Scope { ..scope, channel }, span))

  // No channel comes near to filling a hotel, so their bars are scaled to the longest.
  live longest = @by_channel.map(it => max(it.sold, max(it.projected, it.final_last_year))).max()
    else panic("there are channels")

  <div class="panel breakdown">
    <ScopeChoices
      title="Hotels"
      all="All hotels"
      is_narrowed={scope.hotel is not none}
      on.clear={on.narrow(Scope { ..scope, hotel: none })}
    >
      for hotel in Hotel.all {
        pace = outlook.pace(Scope { ..scope, hotel }, span)
        <ScopeChoice
          label={hotel.label}
          pace={pace}
          scale={pace.available}
          is_chosen={scope.hotel == hotel}
          on.toggle={on.narrow(scope.toggle_hotel(hotel))}
        />
      }
    </ScopeChoices>
    <ScopeChoices
      title="Channels"
      all="All channels"
      is_narrowed={scope.channel is not none}
      on.clear={on.narrow(Scope { ..scope, channel: none })}
    >
      for channel in Channel.all {
        <ScopeChoice
          label={channel.label}
          pace={@by_channel[Int(channel)]}
          scale={@longest}
          is_chosen={scope.channel == channel}
          on.toggle={on.narrow(scope.toggle_channel(channel))}
        />
      }
    </ScopeChoices>
    <footer>
      <p class="hint">"Click a row to narrow the page to it."</p>
      <PaceBarKey/>
    </footer>
  </div>
}

view ScopeChoices(title: Str, all: Str, is_narrowed: Bool, on.clear, children: view()) {
  <section aria-label={title} class.narrowed={is_narrowed} tabindex="-1">
    <header>
      <h2>{title}</h2>
      if is_narrowed {
        <button class="link" aria-label={all} on.click={on.clear()}>"All"</button>
      }
      <span class="hint gap">"Pace"</span>
      <span class="hint full">"Projected"</span>
    </header>
    children()
  </section>
}

// The row of one hotel or one channel.
view ScopeChoice(label: Str, pace: Pace, scale: Int, is_chosen: Bool, on.toggle) {
  live change = wording.change(pace.sold, pace.sold_last_year)
  live full = wording.projected_percent(pace)

  <button
    class="plain choice"
    aria-label="{label}: {pace.standing().label}. Pace {@change}. Projected to fill {@full}%."
    aria-pressed={is_chosen}
    on.click={on.toggle()}
  >
    <span class="name">{label}</span>
    <span
      class="gap toned {pace.standing().name}"
      data-tip="{pace.sold.with_commas()} sold, against {pace.sold_last_year.with_commas()} at this point last year"
    >
      <FlagIfBehind pace={pace}/>
      {@change}
    </span>
    <span class="full">"{@full}%"</span>
    <PaceBar pace={pace} scale={scale}/>
  </button>
}
