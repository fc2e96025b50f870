// How near each crew is to winning.
import icons { Icon }
import ./building { Crew }
import ./game { Game, guests_to_win }

pub view Scores(game: Game) {
  <div class="scores">
    for crew in Crew.all {
      <div class="score {crew.name}" class.active={(game.winner() else game.turn) == crew}>
        <b>{crew.title}</b>
        <span class="lamps" role="img" aria-label="{crew.title} has {game.score(crew)} on the roof">
          for lamp in 0..guests_to_win {
            <span class="lamp" class.lit={lamp < game.score(crew)}>
              <Icon name={icons.user_round}/>
            </span>
          }
        </span>
      </div>
    }
  </div>
}
