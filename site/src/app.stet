import ./bookings { Bookings }
import ./chart { Chart }
import ./days { Span }
import ./hotels { Scope }
import ./wording

with Bookings = bookings.Invented {}

var outlook = bookings.load(bookings.today())

view Page() {
  live span = Span { first: @outlook.today + 1, last: @outlook.today + 14 }

  <main>
    <section class="panel">
      <h2>{wording.nights(@span)}</h2>
      <Chart
        curves={@outlook.curves(Scope {}, @span)}
        nearest={@span.first - @outlook.today}
        furthest={@span.last - @outlook.today}
        available={@outlook.pace(Scope {}, @span).available}
      />
    </section>
  </main>
}
