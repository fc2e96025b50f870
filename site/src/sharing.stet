// Sending a race by a link, and what the page says about one.
import browser
import icons { Icon }
import router
import ./activity
import ./copier { Copier }
import ./link
import ./race { Race }
import ./shared_race

type Copying = copied | refused(link: Text) | too_long

var copying: Copying? = none

// The page's path and query.
live page_address: Text = router.url.cut('#').0

// The page's reply doesn't put a link out of date, since whoever opens it gets the same one.
action copy_link() {
  restart if running

  @copying = none
  doings = copy activity.doings
  @copying = await put_link(copy shared_race.race)
  await until activity.doings != doings
  @copying = none
}

fn put_link(race: Race) -> Copying {
  if race.history.moves.size > link.max_moves { return :too_long }
  address = "{window.origin}{@page_address}#{link.write(race)}"
  if await Copier.put(address) == :copied { :copied } else { :refused(address) }
}

// Takes the link out of the address bar, and out of the tab's history.
pub fn drop_link() { router.replace(Href.on_this_site(@page_address) else "/") }

pub live is_link_refused = refuse_link.running

pub action refuse_link() {
  restart if running

  doings = copy activity.doings
  await until activity.doings != doings
}

pub view CopyLink() {
  <div class="sharing">
    <button class="ghost" on.click={copy_link()}><Icon name={icons.link}/>"Copy link"</button>
    <span role="status">
      if @copying == :copied { "Link copied." }
      if @copying == :too_long { "This game is too long for a link." }
      if @copying is some(:refused(_)) { "Copy it by hand:" }
    </span>
    if @copying is some(:refused(address)) {
      <textarea
        aria-label="Link to this game"
        readonly
        value={address}
        on.mount={select(element)}
      ></textarea>
    }
  </div>
}

fn select(field: HTMLTextAreaElement) {
  field.focus()
  field.select()
}
