// The dialog that explains the game.
import widgets/dialog
import widgets/shortcuts { Command }

pub view Help<T: Copy + Equal + Owned>(commands: [Command<T>], on.close) {
  <dialog.Dialog aria-label="How to play" on.close={on.close()}>
    <h2 tabindex="-1" autofocus>"How to play"</h2>
    <p>
      "Be the first crew to bring three guests to the roof. Gold has cars A to C, and Jade has D to F. "
      "Each car is the counterweight of a rival's. On your turn, do one of three things."
    </p>
    <dl class="turns">
      <dt>"Drive"</dt>
      <dd>
        "Wind a cable one or two notches: click an arrow, or drag a car. A notch is one floor, or two "
        "for a fast car. You hold that winch until you drive another, and your rival can't drive it."
      </dd>
      <dt>"Transfer"</dt>
      <dd>
        "Walk one of your guests to any car at the same lit skybridge, even a rival's. A car holds two, "
        "and guests score for their own crew whoever lifts them."
      </dd>
      <dt>"Reconnect"</dt>
      <dd>
        "Swap the cables of two level cars in either wing. They trade speeds and counterweights. "
        "The swap can't be reversed on the very next turn."
      </dd>
    </dl>
    <p>
      "An empty car picks up one of its crew's guests when it reaches the lobby. So sooner or later "
      "your rival has to send a car down, and you can have a guest waiting on the other end. If one car "
      "brings both crews their third guest, its driver wins."
    </p>
    <p>
      "The game is drawn when a position comes up for the third time, counting the opening. That's the "
      "same turn, score and held winches, with each car on the same floor and cable, and carrying as "
      "many of each crew's guests."
    </p>
    <shortcuts.Sheet commands={commands} class="keys"/>
    <footer><button class="primary" on.click={on.close()}>"Got it"</button></footer>
  </dialog.Dialog>
}
