// The list of nights set aside that the page goes by.
import storage
import ./set_aside { AsideList, Entry }

pub helper keeper() {
  live saved = storage.slot("set-aside", AsideList(), shows_notice: false)

  pub live shown = @saved.value
  pub live is_unsaved = @saved.has_failed
  pub live is_unreadable = @saved.is_unreadable

  pub fn add(entries: [Entry]) { @saved.change(list => list.add(entries)) }

  pub fn remove(entry: Entry) { @saved.change(list => list.remove(entry)) }
}
