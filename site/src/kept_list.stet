// Which list of nights set aside the page goes by, the saved one or a link's, and what the address
// says of it.
import storage
import ./days { Day }
import ./links
import ./set_aside { AsideList, Entry }

// What's left of the link that the page was opened with. Its `list` takes all changes, until the
// manager picks what to do. There's no such list if the link had the saved one, or none at all.
data Link { list: AsideList? = none, damaged: Int = 0, left_out: Int = 0 }

fn open_link(address: Text?, saved: AsideList, today: Day) -> Link {
  received = links.receive(address else return Link {}, today)
  list = if received.list.has_same_entries(saved) { none } else { some(received.list) }
  Link { list, damaged: received.damaged, left_out: received.left_out }
}

// `address` is the list in the address. It's only read when the page opens, and `on.write_address`
// replaces it. `has_chosen` says whether nights, a hotel or a channel are chosen.
pub helper keeper(address: Text?, has_chosen: Bool, today: Day, on.write_address: Text?) {
  live saved = storage.slot("set-aside", AsideList(), shows_notice: false)
  var link = open_link(address, @saved.value, today)
  var has_had_list = address is not none

  pub live shown = @link.list else @saved.value
  pub live is_foreign = not @shown.has_same_entries(@saved.value)
  pub live damaged = @link.damaged
  pub live left_out = @link.left_out
  pub live is_unsaved = @saved.has_failed
  pub live is_unreadable = @saved.is_unreadable

  // An address with no list shows its reader their own. So the list is written even if it's empty,
  // unless nothing is chosen and the page has never had one.
  task keep_list_in_address {
    restart on @shown, has_chosen

    if not @shown.entries.is_empty() { @has_had_list = true }
    on.write_address(if has_chosen or @has_had_list { links.write(@shown) } else { none })
  }

  fn change_shown<E>(change: pure fn(edit AsideList) fails E) fails E {
    if edit @link.list is some(list) { change(edit list) } else { @saved.change(change) }
  }

  pub fn add(entries: [Entry]) { change_shown(list => list.add(entries)) }

  pub fn remove(entry: Entry) { change_shown(list => list.remove(entry)) }

  pub fn add_to_mine() {
    entries = @shown.entries
    @saved.change(list => list.add(entries))
    use_mine()
  }

  pub fn use_mine() { @link = Link {} }
}
