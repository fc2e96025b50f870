// The nine lessons. Each is a position in which Gold can force a win by one idea.
import json { Json }
import ./game { Game }
import ./hotel { Hotel }
import ./notation { move_from }

// `length` is how many moves Gold needs.
pub table Lesson     | title: Str           | hotel: Hotel | length: Int {
  down_is_up         | "Down is up"         | :meridian    | 1
  dead_heat          | "Dead heat"          | :meridian    | 1
  hold_the_winch     | "Hold the winch"     | :meridian    | 2
  two_to_a_car       | "Two to a car"       | :meridian    | 2
  change_gear        | "Change gear"        | :meridian    | 2
  stow_away          | "Stow away"          | :belvedere   | 2
  cross_their_cables | "Cross their cables" | :orangery    | 3
  make_them_move     | "Make them move"     | :meridian    | 3
  the_long_way       | "The long way"       | :meridian    | 4
}

pub Lesson is Json

pub fn Lesson.number(self) -> Int { Int(self) + 1 }

pub fn Lesson.next(self) -> Lesson? { Lesson.all.get(Int(self) + 1) }

// The moves that lead to a lesson from its hotel's opening, with Gold first.
pub table lead_in(lesson: Lesson) -> Str {
  :down_is_up         => "C6 D6 B>E DR C4 D6 B>A F2 A>D FL"
  :dead_heat          => "C6 D6 C4 B=C B6 DR BR F6 C4 E2 A>E E6 AL D4"
  :hold_the_winch     => "A>F D6 A2 D4 B=C D6 AL DR A1 E4"
  :two_to_a_car       => "C6 E=F C4 D6 B=C DR B6 D6 A6 D4"
  :change_gear        => "A>F F6 B4 FR BR F6 B4 F4"
  :stow_away          => "C4 D4 B>A D6 C2 D4 A=B D2 C3 F2"
  :cross_their_cables => "C2 E=F B4 E>B BR E2 B4 FR BL F4 D=F EL"
  :make_them_move     => "A>F F6 B4 FR C6 F6 B>E DR A4 D6 C4 F2 A>D D7"
  :the_long_way       => "B4 E4 B>E ER BL E4 B4 F>E"
}

// These are played through the rules as the page is built, so a forbidden move would stop the
// build.
const starts: List<Game> = Lesson.all.map(play_lead_in)

fn play_lead_in(lesson: Lesson) -> Game {
  var game = Game(lesson.hotel, :gold)
  for code in lead_in(lesson).split(' ') { game = game.after(move_from(game, code)) }
  game
}

pub fn Lesson.start(self) -> Game {
  claim result.turn == :gold

  starts[Int(self)]
}

// What a lesson teaches, without naming its move.
pub table idea(lesson: Lesson) -> Str {
  :down_is_up         => "Sinking your car lifts a rival's. A guest of yours who's riding in it still scores for you."
  :dead_heat          => "One car can bring both crews their third guest. When they arrive together, the driver wins."
  :hold_the_winch     => "Your rival can't drive the cable that you drove last, so a climb that you begin is yours to finish."
  :two_to_a_car       => "A car holds two. Gather your guests in the one whose winch you hold."
  :change_gear        => "Level cars can trade cables, and their speeds too. Hang your guest's car on the fast cable."
  :stow_away          => "Your guests can ride in any car. Board a rival's on the cable that you hold."
  :cross_their_cables => "Jade is about to win. But you may reconnect cars in its wing, as well as in your own."
  :make_them_move     => "Jade can't pass. Leave it a position in which every move that it has helps you."
  :the_long_way       => "Jade has an answer to your best idea. Look past it, and the win is only put off."
}

pub table why_it_worked(lesson: Lesson) -> Str {
  :down_is_up         => "B sank, so D rose to the roof with your guest aboard."
  :dead_heat          => "E brought both third guests to the roof, and you drove it."
  :hold_the_winch     => "You held C's winch, so Jade couldn't pull it back down."
  :two_to_a_car       => "You held A's winch, and one drive brought both guests up."
  :change_gear        => "On the fast cable, which you held, A climbed four floors at once."
  :stow_away          => "Your guest rode Jade's car E, on a cable that only you could drive."
  :cross_their_cables => "You hung Jade's guest on your own winch, and sank them as B climbed."
  :make_them_move     => "Jade had to let go of D's winch, or wind it and lift a guest of yours."
  :the_long_way       => "Jade took the fast cable away, but you held B's new winch all the way up."
}
