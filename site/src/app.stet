import widgets/tooltips
import ./bookings { Bookings }
import ./chart { Chart }
import ./days { Span }
import ./hotels { Scope }
import ./night_picker { NightPicker }
import ./wording

with Bookings = bookings.Invented {}

var outlook = bookings.load(bookings.today())

view Page() {
  var span = Span { first: @outlook.today + 1, last: @outlook.today + 14 }

  <main>
    <div class="board">
      <NightPicker outlook={@outlook} scope={Scope {}} chosen={@span} on.choose={@span = value}/>
      <section class="panel pace">
        <h2>{wording.nights(@span)}</h2>
        <Chart
          curves={@outlook.curves(Scope {}, @span)}
          nearest={@span.first - @outlook.today}
          furthest={@span.last - @outlook.today}
          available={@outlook.pace(Scope {}, @span).available}
        />
      </section>
    </div>
    <tooltips.Tooltips/>
  </main>
}
