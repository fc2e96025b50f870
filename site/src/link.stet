// A race as the text after a link's "#", such as "cbdken-271828_31ff33b5". It has a letter for the
// hotel, the first crew, the rival and each move, and then the seed and a checksum.
import crc
import ./building { Crew }
import ./game { Move, every_move }
import ./hotel { Hotel }
import ./opponent { Skill }
import ./race { Race, Setup }
import ./saving { SavedRace }

const letters = "abcdefghijklmnopqrstuvwxyzABCDEFGHIJKLMNOPQRSTUVWXYZ"

const rivals: List<Skill?> = [none, :bellhop, :concierge, :manager]

pub fn write(race: Race) -> Text {
  body = "{spell(race)}-{race.seed}"
  "{body}_{Int(crc.crc32(0, body)).hex(8)}"
}

fn spell(race: Race) -> Text {
  var text = ""
  text.push(letter_for(race.setup.hotel, Hotel.all))
  text.push(letter_for(race.setup.first, Crew.all))
  text.push(letter_for(race.setup.skill, rivals))
  for turn in race.turns { text.push(letter_for(turn.move, every_move)) }
  text
}

fn letter_for<T: Equal>(choice: T, choices: [T]) -> Ascii {
  letters[choices.find(choice) else panic("every choice is listed")]
}

// The moves are played through the rules, and the race counts only if it would be written as this
// very text. That refuses a forbidden move, a lost end and a wrong checksum alike.
pub fn read(text: Str) -> Race? {
  race = saving.unpack(try parse(text))
  if write(race) == text { race } else { none }
}

fn parse(text: Str) -> SavedRace? {
  (spelled, some(seed)) = text.cut('_').0.cut('-') else return none
  if spelled.size < 3 { return none }
  setup = Setup {
    hotel: try choice_at(spelled[0], Hotel.all),
    first: try choice_at(spelled[1], Crew.all),
    skill: try choice_at(spelled[2], rivals),
  }

  var moves = List<Move>()
  for letter in spelled.bytes[3..] { moves.push(try choice_at(letter, every_move)) }
  SavedRace { setup, seed: try seed.to_int(), moves }
}

fn choice_at<T: Copy>(letter: u8, choices: [T]) -> T? {
  choices.get(try letters.bytes.find(letter))
}
