// Opening a link that's in the address bar: reading it, asking about it, and taking it out again.
import router
import ./activity
import ./dragging
import ./giving_up
import ./link
import ./passing_notice { passing_notice }
import ./race { Race }
import ./session
import ./shared_race
import ./sharing

live notice = passing_notice<Text>()

// The page has one of these, which asks it to close its dialogs before a link is opened.
pub helper link_opener(on.close_dialogs) {
  // A link stays in the address bar while its question is open, so that a reload asks again.
  task open_link {
    run while router.fragment() != ""
    restart on router.fragment()

    // A pasted link arrives as Back does, and that declines any question. So let the event pass
    // first.
    await sleep(0s)
    if link.read(router.fragment()) is some(linked) {
      @notice.clear()
      uncover_race()
      await adopt(linked)
    } else {
      @notice.show("That link couldn't be opened.", activity.doings)
    }

    drop_link()
    session.scroll_to_top()
  }

  // "Give up this game?" mustn't be taken to be about a lesson.
  fn uncover_race() {
    dragging.cancel()
    session.leave_lesson()
    on.close_dialogs()
  }
}

// Makes the link's race this browser's own, unless a person would rather keep theirs.
fn adopt(linked: Race) {
  await shared_race.catch_up()
  if linked == shared_race.race { return }
  if await giving_up.may_replace_race() { session.replace_race(linked) }
}

// Takes the link out of the address bar, and out of the tab's history.
fn drop_link() {
  router.replace(Href.on_this_site(sharing.page_address) else "/")
}

pub view LinkRefusal() {
  if @notice.shown is some(words) { <p class="alert warning" role="alert">{words}</p> }
}
