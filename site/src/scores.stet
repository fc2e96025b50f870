// How near each crew is to winning.
import icons { Icon }
import ./building { Crew }
import ./game { Game, guests_to_win }

// `rival` is who the page plays Jade as, or none if a friend does.
pub view Scores(game: Game, is_over: Bool, rival: Str?) {
  live active: Crew? = if is_over { game.winner() } else { game.turn }

  <div class="scores">
    for crew in Crew.all {
      <div class="score {crew.name}" class.active={@active == crew}>
        <div><b>{crew.title}</b><small>{player(crew, rival)}</small></div>
        <span class="lamps" role="img" aria-label="{crew.title} has {game.score(crew)} on the roof">
          for lamp in 0..guests_to_win {
            <span class="lamp" class.lit={lamp < game.score(crew)}>
              <Icon name={icons.user_round}/>
            </span>
          }
        </span>
      </div>
    }
  </div>
}

fn player(crew: Crew, rival: Str?) -> Text {
  title = rival else return if crew == :gold { "West wing" } else { "East wing" }
  if crew == :gold { "You" } else { title }
}
