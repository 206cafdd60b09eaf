// What's chosen is kept in the address, so that it lasts through a reload and can be shared.
import router
import time
import widgets/tooltips
import ./aside_editor { AsideEditor }
import ./bookings { Bookings }
import ./breakdown { Breakdown }
import ./brush { NightChoice }
import ./days
import ./double_clicks { Choosers }
import ./hotels { Channel, Hotel, Scope }
import ./kept_list
import ./list_notices { ListNotices }
import ./masthead { Masthead }
import ./night_picker { NightPicker }
import ./night_table { NightTable }
import ./pace_panel { PacePanel }
import ./warning_cards { WarningCards }
import ./warnings { Warning }

with Bookings = bookings.Invented {}

var book = bookings.load(bookings.today())

// A dashboard is often left open overnight.
task follow_the_date {
  loop {
    await sleep(1m)
    today = bookings.today()
    if today != @book.today { @book = bookings.load(today) }
  }
}

// This keeps a double click's second half from choosing something else in any `Choosers`. It's for
// the whole page, since the first half can be anywhere.
live click_guard = double_clicks.guard()

view Dashboard(
  edit hotel: Hotel? = none,
  edit channel: Channel? = none,
  edit from: time.Date? = none,
  edit to: time.Date? = none,
  edit aside: Text? = none,
) at "/" {
  live scope = Scope { hotel: @hotel, channel: @channel }
  live choice = NightChoice { from: @from?.day_number(), to: @to?.day_number() }
  live has_chosen = @scope != Scope {} or @choice != NightChoice {}
  live list = kept_list.keeper(@aside, @has_chosen, @book.today, on.write_address: @aside = value)
  live outlook = @book.outlook(@list.shown)
  live span = brush.restore(@outlook.nights(), @choice)

  fn narrow(next: Scope) { (@hotel, @channel) = (next.hotel, next.channel) }

  fn choose(next: NightChoice) {
    (@from, @to) = (next.from.map(days.date_of), next.to.map(days.date_of))
  }

  fn open(warning: Warning) {
    narrow(Scope { hotel: warning.hotel })
    choose(NightChoice.covering(warning.span))
    Window.scroll_into_view("pace")
  }

  <Masthead today={@outlook.today}/>
  <main>
    <div>
      <ListNotices list={@list}/>
      <WarningCards outlook={@outlook} scope={@scope} span={@span} on.open={open(value)}>
        <AsideEditor list={@list} today={@book.today} hotel={@hotel} span={@span}/>
      </WarningCards>
    </div>
    <Choosers class="board">
      <NightPicker
        outlook={@outlook}
        scope={@scope}
        choice={@choice}
        click_guard={@click_guard}
        on.choose={choose(value)}
      />
      <PacePanel outlook={@outlook} scope={@scope} span={@span}/>
      <Breakdown outlook={@outlook} scope={@scope} span={@span} on.narrow={narrow(value)}/>
    </Choosers>
    <NightTable outlook={@outlook} scope={@scope} span={@span}/>
    <tooltips.Tooltips/>
  </main>
}

// A host also serves the page under the name of its file.
view IndexFile() at "/index.html" {
  task show_dashboard { router.replace(router.with_current_query("/")) }
}

view NotFound() at else {
  <main>
    <h1>"There’s nothing at this address."</h1>
    <a href="/">"See the coming nights"</a>
  </main>
}
