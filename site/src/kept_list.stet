// The list of nights set aside that the page goes by, which is the saved one or else a link's.
import storage
import ./days { Day }
import ./links
import ./set_aside { AsideList, Entry }

// `address` is the list in the address, which is only read when the page opens.
pub helper keeper(address: Text?, today: Day) {
  live saved = storage.slot("set-aside", AsideList(), shows_notice: false)
  var received = address.map(text => links.receive(text, today))

  // A link's list that wasn't the saved one takes all changes, until the manager picks what to do.
  var linked: AsideList? = if @received is some(link)
      and not link.list.has_same_entries(@saved.value) {
    link.list
  } else {
    none
  }

  pub live shown = @linked else @saved.value
  pub live is_foreign = not @shown.has_same_entries(@saved.value)
  pub live damaged = @received?.damaged else 0
  pub live left_out = @received?.left_out else 0
  pub live is_unsaved = @saved.has_failed
  pub live is_unreadable = @saved.is_unreadable

  pub fn add(entries: [Entry]) {
    if edit @linked is some(list) {
      list.add(entries)
    } else {
      @saved.change(it => it.add(entries))
    }
  }

  pub fn remove(entry: Entry) {
    if edit @linked is some(list) {
      list.remove(entry)
    } else {
      @saved.change(it => it.remove(entry))
    }
  }

  pub fn add_to_mine() {
    entries = @shown.entries
    @saved.change(it => it.add(entries))
    use_mine()
  }

  pub fn use_mine() { (@linked, @received) = (none, none) }
}
