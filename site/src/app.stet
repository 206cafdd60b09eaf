import widgets/tooltips
import ./bookings { Bookings }
import ./breakdown { Breakdown }
import ./days { Span }
import ./hotels { Scope }
import ./night_picker { NightPicker }
import ./night_table { NightTable }
import ./pace_panel { PacePanel }
import ./warning_cards { WarningCards }
import ./warnings { Warning }

with Bookings = bookings.Invented {}

var outlook = bookings.load(bookings.today())

view Page() {
  var scope = Scope {}
  var span = Span { first: @outlook.today + 1, last: @outlook.today + 14 }

  fn open(warning: Warning) {
    (@scope, @span) = (Scope { hotel: warning.hotel }, warning.span)
    Window.scroll_into_view("pace")
  }

  <main>
    <WarningCards outlook={@outlook} scope={@scope} span={@span} on.open={open(value)}/>
    <div class="board">
      <NightPicker outlook={@outlook} scope={@scope} chosen={@span} on.choose={@span = value}/>
      <PacePanel outlook={@outlook} scope={@scope} span={@span}/>
      <Breakdown outlook={@outlook} scope={@scope} span={@span} on.narrow={@scope = value}/>
    </div>
    <NightTable outlook={@outlook} scope={@scope} span={@span}/>
    <tooltips.Tooltips/>
  </main>
}
