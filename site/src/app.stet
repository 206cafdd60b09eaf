import widgets/tooltips
import ./bookings { Bookings }
import ./breakdown { Breakdown }
import ./days { Span }
import ./hotels { Scope }
import ./night_picker { NightPicker }
import ./pace_panel { PacePanel }

with Bookings = bookings.Invented {}

var outlook = bookings.load(bookings.today())

view Page() {
  var scope = Scope {}
  var span = Span { first: @outlook.today + 1, last: @outlook.today + 14 }

  <main>
    <div class="board">
      <NightPicker outlook={@outlook} scope={@scope} chosen={@span} on.choose={@span = value}/>
      <PacePanel outlook={@outlook} scope={@scope} span={@span}/>
      <Breakdown outlook={@outlook} scope={@scope} span={@span} on.narrow={@scope = value}/>
    </div>
    <tooltips.Tooltips/>
  </main>
}
