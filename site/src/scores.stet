// How near each crew is to winning.
import icons { Icon }
import ./building { Crew }
import ./game { guests_to_win }
import ./race { Race }

pub view Scores(race: Race) {
  live game = race.game
  live active: Crew? = if race.is_drawn() { none } else { @game.winner() else @game.turn }

  <div class="scores">
    for crew in Crew.all {
      <div class="score {crew.name}" class.active={@active == crew}>
        <div><b>{crew.title}</b><small>{player(race, crew)}</small></div>
        <span
          class="lamps"
          role="img"
          aria-label="{crew.title} has {@game.score(crew)} on the roof"
        >
          for lamp in 0..guests_to_win {
            <span class="lamp" class.lit={lamp < @game.score(crew)}>
              <Icon name={icons.user_round}/>
            </span>
          }
        </span>
      </div>
    }
  </div>
}

fn player(race: Race, crew: Crew) -> Text {
  skill = race.setup.skill else return if crew == :gold { "West wing" } else { "East wing" }
  if race.is_person(crew) { "You" } else { skill.title }
}
