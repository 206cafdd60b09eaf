// The button beside the warnings, and the sheet in which nights are set aside.
import icons { Icon }
import time
import widgets/dialog
import ./days { Day, Span }
import ./hotels { Hotel }
import ./kept_list { keeper }
import ./like_nights
import ./list_notices { SavingNotice }
import ./offers
import ./set_aside { Entry, Refusal }
import ./wording

// `hotel` and `span` are what's chosen on the page.
pub view AsideEditor(list: keeper, today: Day, hotel: Hotel?, span: Span) {
  var is_open = false

  <button class="small opener" aria-haspopup="dialog" on.click={@is_open = true}>
    <Icon name={icons.calendar_off}/>
    "Set aside: {list.shown.entries.size.with_noun("entry", "entries")}"
  </button>
  if @is_open {
    <dialog.Sheet
      side={:right}
      class="editor"
      aria-label="Nights set aside"
      on.close={@is_open = false}
    >
      <header>
        <h2 tabindex="-1" autofocus>"Nights set aside"</h2>
        <button class="small" on.click={@is_open = false}>"Close"</button>
      </header>
      <p class="hint">
        "Set last year’s unusual nights aside, to compare with ordinary ones."
        if list.is_foreign {
          <strong>" This is a link’s list, so changes aren’t saved."</strong>
        }
      </p>
      <SavingNotice list={list}/>
      <Entries list={list}/>
      <EntryForm list={list} today={today} chosen={hotel} span={span}/>
      <Offers list={list} offered={offers.offered(today)}/>
    </dialog.Sheet>
  }
}

view Entries(list: keeper) {
  <h3 class="size" aria-live="polite">{list.shown.entries.size.with_noun("entry", "entries")}</h3>
  <ul class="entries" aria-label="Entries" tabindex="-1">
    for entry in list.shown.entries key entry {
      <Row entry={entry}>
        <button
          class="small"
          aria-label="Remove {wording.entry(entry)}"
          on.click={list.remove(entry)}
        >
          "Remove"
        </button>
      </Row>
    }
    if list.shown.entries.is_empty() { <li class="muted">"No nights are set aside."</li> }
  </ul>
}

view Row(entry: Entry, children: view()) {
  <li>
    <div>
      <strong>{entry.name}</strong>
      <p class="hint">"{wording.hotel_or_all(entry.hotel)} · {wording.dates(entry.nights)}"</p>
    </div>
    children()
  </li>
}

view EntryForm(list: keeper, today: Day, chosen: Hotel?, span: Span) {
  var name = ""
  var hotel = chosen
  var first: time.Date? = days.date_of(like_nights.best_match(span.first))
  var last: time.Date? = days.date_of(like_nights.best_match(span.last))
  var refusal: Refusal? = none

  fn submit() {
    list.add([
      Entry.checked(@name, @hotel, @first?.day_number(), @last?.day_number(), today),
    ]) catch why {
      @refusal = why
      return
    }

    (@name, @refusal) = ("", none)
  }

  <form novalidate on.submit={submit()}>
    <h3>"Add your own"</h3>
    <label>"Name" <input autocomplete="off" value={edit @name}/></label>
    <label>
      "Hotel"
      <select value={edit @hotel}>
        <option value="">"All hotels"</option>
        for one in Hotel.all { <option value={one.name}>{one.label}</option> }
      </select>
    </label>
    <label>"First night" <input type="date" value={edit @first}/></label>
    <label>"Last night" <input type="date" value={edit @last}/></label>
    <Refused refusal={@refusal}/>
    <button class="primary">"Set aside"</button>
  </form>
}

view Offers(list: keeper, offered: List<Entry>) {
  <header class="offers">
    <h3>"Known events"</h3>
    <AddButton list={list} entries={offered}>"Add them all"</AddButton>
    <p class="hint">
      "An event that brought extra guests runs through the night after it, since some stayed on."
    </p>
  </header>
  <ul class="offers" aria-label="Known events">
    for entry in offered key entry {
      <Row entry={entry}>
        label = if list.shown.entries.has(entry) { "Added" } else { "Add" }
        <AddButton list={list} entries={[entry]} aria-label="{label} {wording.entry(entry)}">
          {label}
        </AddButton>
      </Row>
    }
  </ul>
}

// It isn't really disabled when there's nothing left to add, since it would lose the focus.
view AddButton(list: keeper, entries: List<Entry>, children: view(), ...button) {
  var refusal: Refusal? = none

  task forget_refusal {
    restart on list.shown

    @refusal = none
  }

  <button
    class="small"
    aria-disabled={entries.all(entry => list.shown.entries.has(entry))}
    on.click={list.add(entries) catch why { @refusal = why }}
    ...
  >
    children()
  </button>
  <Refused refusal={@refusal}/>
}

view Refused(refusal: Refusal?) {
  if refusal is some(why) { <p class="danger refused" role="alert">{why.reason()}</p> }
}
