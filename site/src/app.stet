import ./board { Board }
import ./controls { Controls }
import ./scores { Scores }
import ./session
import ./stage
import ./words

view Page() {
  <main>
    <div class="stage"><Board game={session.game} pose={stage.shown}/></div>
    <div class="panel">
      <h1>"Counterweights " <em>"in Glass"</em></h1>
      <Scores game={session.game}/>
      <Status/>
      if session.game.winner() is none { <Controls game={session.game}/> }
    </div>
  </main>
}

view Status() {
  <div class="news" role="status">
    if session.game.winner() is some(winner) {
      <strong>"{winner.title} wins"</strong>
    } else {
      <strong>"{session.game.turn.title}'s turn"</strong>
    }
    if session.race.turns.last() is some(turn) {
      <p>{words.outcome(turn.before, turn.move)}</p>
    }
  </div>
}
