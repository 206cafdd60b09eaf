import widgets/tooltips
import ./bookings { Bookings }
import ./days { Span }
import ./hotels { Scope }
import ./night_picker { NightPicker }
import ./pace_panel { PacePanel }

with Bookings = bookings.Invented {}

var outlook = bookings.load(bookings.today())

view Page() {
  var span = Span { first: @outlook.today + 1, last: @outlook.today + 14 }

  <main>
    <div class="board">
      <NightPicker outlook={@outlook} scope={Scope {}} chosen={@span} on.choose={@span = value}/>
      <PacePanel outlook={@outlook} scope={Scope {}} span={@span}/>
    </div>
    <tooltips.Tooltips/>
  </main>
}
