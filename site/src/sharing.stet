// Sending a race by a link. link_opening.stet has the other end.
import browser
import icons { Icon }
import router
import ./activity
import ./copier { Copier }
import ./link
import ./passing_notice { passing_notice }
import ./race { Race }
import ./shared_race

type Copying = copied | refused(link: Text) | too_long

live copying = passing_notice<Copying>()

// The page's path and query.
pub live page_address: Text = router.url.cut('#').0

// The page's reply doesn't put a link out of date, since whoever opens it gets the same one.
action copy_link() {
  restart if running

  @copying.clear()
  doings = copy activity.doings
  outcome = await put_link(copy shared_race.race)
  @copying.show(outcome, doings)
}

fn put_link(race: Race) -> Copying {
  if race.history.moves.size > link.max_moves { return :too_long }
  address = "{window.origin}{@page_address}#{link.write(race)}"
  if await Copier.put(address) == :copied { :copied } else { :refused(address) }
}

pub view CopyLink() {
  <div class="sharing">
    <button class="ghost" on.click={copy_link()}><Icon name={icons.link}/>"Copy link"</button>
    <span role="status">
      if @copying.shown == :copied { "Link copied." }
      if @copying.shown == :too_long { "This game is too long for a link." }
      if @copying.shown is some(:refused(_)) { "Copy it by hand:" }
    </span>
    if @copying.shown is some(:refused(address)) {
      <textarea
        aria-label="Link to this game"
        readonly
        value={address}
        on.mount={select(element)}
      ></textarea>
    }
  </div>
}

fn select(field: HTMLTextAreaElement) {
  field.focus()
  field.select()
}
