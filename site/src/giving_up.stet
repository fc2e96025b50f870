// The question that comes before a new game, or a link's, takes the place of an unfinished one.
import widgets/dialog
import ./activity
import ./shared_race

// A yes is about the race that was on the screen. If a person has changed that in another tab,
// it asks again.
pub fn may_replace_race() -> Bool {
  while shared_race.race.is_at_stake() {
    is_given_up = await dialog.confirm(
      "Give up this game?",
      accept: "Give it up",
      decline: "Keep playing",
      is_destructive: true,
    )

    if not is_given_up { return false }
    given_up = copy activity.doings
    await shared_race.catch_up()
    if activity.doings == given_up { break }
  }

  true
}
