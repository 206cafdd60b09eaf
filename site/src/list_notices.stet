// What a manager has to know about where the list is kept.
import ./kept_list { keeper }
import ./set_aside { Refusal, max_entries }

pub view ListNotices(list: keeper) {
  <div class="notices" tabindex="-1">
    if list.damaged > 0 {
      <p class="notice" role="status">
        "Skipped {list.damaged.with_noun("damaged entry", "damaged entries")} in this link’s list of nights set aside."
      </p>
    }
    if list.left_out > 0 {
      <p class="notice" role="status">
        "Skipped {list.left_out.with_noun("entry", "entries")} in this link’s list of nights set aside, because a list holds only {max_entries}."
      </p>
    }
    if list.is_foreign { <LinkNotice list={list}/> }
    <SavingNotice list={list}/>
  </div>
}

view LinkNotice(list: keeper) {
  var refusal: Refusal? = none

  <div class="notice">
    <span role="status">
      "This link’s list of nights set aside isn’t your saved one. Until you pick, changes affect only the address."
    </span>
    <button class="small" on.click={list.add_to_mine() catch why { @refusal = why }}>
      "Add to mine"
    </button>
    <button class="small" on.click={list.use_mine()}>"Use mine"</button>
    if @refusal is some(why) {
      <strong class="danger" role="alert">{why.reason()}</strong>
    }
  </div>
}

// The sheet covers the page, so it shows this too.
pub view SavingNotice(list: keeper) {
  if list.is_unsaved {
    <p class="notice" role="alert">
      "This browser couldn’t save your list. It still works here, and it’s in the address."
    </p>
  } else if list.is_unreadable {
    <p class="notice" role="alert">"Your saved list couldn’t be read, so it starts empty."</p>
  }
}
