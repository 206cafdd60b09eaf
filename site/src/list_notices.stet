// What a manager has to know about where the list is kept.
import ./kept_list { keeper }

pub view ListNotices(list: keeper) {
  <SavingNotice list={list}/>
}

// The sheet covers the page, so it shows this too.
pub view SavingNotice(list: keeper) {
  if list.is_unsaved {
    <p class="notice" role="alert">
      "This browser couldn’t save your list. It still works here, and it’s in the address."
    </p>
  } else if list.is_unreadable {
    <p class="notice" role="alert">"Your saved list couldn’t be read, so it starts empty."</p>
  }
}
