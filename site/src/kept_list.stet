// The list of nights set aside that the page goes by.
import ./set_aside { AsideList, Entry }

pub helper keeper() {
  pub var shown = AsideList()

  pub fn add(entries: [Entry]) { @shown.add(entries) }

  pub fn remove(entry: Entry) { @shown.remove(entry) }
}
