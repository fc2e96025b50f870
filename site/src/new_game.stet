// The dialog that sets up a new game.
import widgets/dialog
import ./building { Crew }
import ./hotel { Hotel }
import ./opponent { Skill }
import ./race { Setup }

pub view NewGame(current: Setup, on.start: Setup, on.close) {
  var setup: Setup = current

  <dialog.Dialog aria-label="Set up a game" on.close={on.close()}>
    <form on.submit={on.start(@setup)}>
      <h2>"Set up a game"</h2>
      <fieldset>
        <legend>"Hotel"</legend>
        for hotel in Hotel.all {
          <Choice
            name="hotel"
            title={hotel.title}
            detail={hotel.blurb}
            checked={@setup.hotel == hotel}
            on.change={@setup.hotel = hotel}
          />
        }
      </fieldset>
      <fieldset class="two">
        <legend>"Who runs the Jade crew"</legend>
        for skill in Skill.all {
          <Choice
            name="rival"
            title={skill.title}
            detail="Looks {skill.depth.with_noun("turn", "turns")} ahead"
            checked={@setup.skill == skill}
            on.change={@setup.skill = skill}
          />
        }
        <Choice
          name="rival"
          title="A friend"
          detail="Shares this screen"
          checked={@setup.skill is none}
          on.change={@setup.skill = none}
        />
      </fieldset>
      <fieldset class="two">
        <legend>"Who goes first"</legend>
        for crew in Crew.all {
          <Choice
            name="first"
            title="{crew.title} first"
            checked={@setup.first == crew}
            on.change={@setup.first = crew}
          />
        }
      </fieldset>
      <footer>
        <button type="button" on.click={on.close()}>"Cancel"</button>
        <button class="primary">"Start"</button>
      </footer>
    </form>
  </dialog.Dialog>
}

view Choice(title: Str, detail: Str = "", ...input) {
  <label>
    <input type="radio" aria-label={title} .../>
    <span>{title} <small>{detail}</small></span>
  </label>
}
