import ./board { Board }
import ./game { Game }
import ./pose

var game = Game(:meridian, :gold)

view Page() {
  <main>
    <div class="stage"><Board game={@game} pose={pose.at_rest(@game)}/></div>
    <div class="panel"><h1>"Counterweights " <em>"in Glass"</em></h1></div>
  </main>
}
