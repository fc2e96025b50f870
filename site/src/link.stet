// A race as the text after a link's "#", such as "cbdken-271828_31ff33b5". It has a letter for the
// hotel, the first crew, the rival and each move, and then the seed and a checksum.
import crc
import ./building { Crew }
import ./game { Move, every_move }
import ./hotel { Hotel }
import ./opponent { Skill }
import ./race { Race, Setup }
import ./saving { SavedRace }

const letters = "abcdefghijklmnopqrstuvwxyzABCDEFGHIJKLMNOPQRSTUVWXYZ"

const rivals: List<Skill?> = [none, :bellhop, :concierge, :manager]

// Replaying a race takes time that grows with the square of its length, and anyone can send a link.
pub const max_moves = 2000

// The setup, the seed and the checksum take at most this many characters.
const max_extras = 33

pub fn write(race: Race) -> Text {
  proved require race.history.moves.size <= max_moves
  claim never panics
  claim result.size <= race.history.moves.size + 33
  claim every byte in result.bytes { byte is 'a'..='z' | 'A'..='Z' | '0'..='9' | '-' | '_' }

  // Its one "_" is just before the checksum.
  claim result.size >= 9
    and every at, byte in result.bytes { (byte == '_') == (at == result.size - 9) }

  body = "{spell(race)}-{race.seed}"
  "{body}_{Int(crc.crc32(0, body)).hex(8)}"
}

fn spell(race: Race) -> Text {
  claim result.size == race.history.moves.size + 3
  claim every byte in result.bytes { byte is 'a'..='z' | 'A'..='Z' }
  claim choice_at(result[0], Hotel.all) == race.setup.hotel
  claim choice_at(result[1], Crew.all) == race.setup.first
  claim choice_at(result[2], rivals) == some(race.setup.skill)
  claim every index, move in race.history.moves { choice_at(result[index + 3], every_move) == move }

  var text = ""
  text.push(letter_for(race.setup.hotel, Hotel.all))
  text.push(letter_for(race.setup.first, Crew.all))
  text.push(letter_for(race.setup.skill, rivals))
  for done, move in race.history.moves {
    invariant text.size == done + 3

    text.push(letter_for(move, every_move))
  }

  text
}

fn letter_for<T: Copy + Equal>(choice: T, choices: [T]) -> Ascii {
  claim result is 'a'..='z' | 'A'..='Z'
  claim choice_at(result, choices) == some(choice)

  letters[choices.find(choice) else panic("every choice is listed")]
}

// The moves are played through the rules, and the race counts only if it would be written as this
// very text. That refuses a forbidden move, a lost end and a wrong checksum alike.
pub fn read(text: Str) -> Race? {
  claim never panics
  claim if result is some(race) { race.history.moves.size <= 2000 and write(race) == text }

  // However long the text, the work that's done on it is bounded.
  claim before parse(parsed) { parsed.size <= 2033 }
  claim before saving.unpack(saved) { saved.moves.size <= 2000 }

  if text.size > max_moves + max_extras { return none }
  saved = try parse(text)
  if saved.moves.size > max_moves { return none }
  race = saving.unpack(saved)
  if write(race) == text { race } else { none }
}

fn parse(text: Str) -> SavedRace? {
  (spelled, some(seed)) = text.cut('_').0.cut('-') else return none
  if spelled.size < 3 { return none }
  setup = Setup {
    hotel: try choice_at(spelled[0], Hotel.all),
    first: try choice_at(spelled[1], Crew.all),
    skill: try choice_at(spelled[2], rivals),
  }

  var moves = List<Move>()
  for letter in spelled.bytes[3..] { moves.push(try choice_at(letter, every_move)) }
  SavedRace { setup, seed: try seed.to_int(), moves }
}

fn choice_at<T: Copy>(letter: u8, choices: [T]) -> T? {
  choices.get(try letters.bytes.find(letter))
}

// A link opens the very race that it was copied from: its setup, seed, position and past.
pub proof fn link_gives_the_race_back(race: Race) {
  require race.history.moves.size <= 2000
  claim read(write(race)) == race

  prove write(race).cut('_').0 == "{spell(race)}-{race.seed}"
  prove write(race).cut('_').0.cut('-') == (spell(race), some("{race.seed}"))
  prove parse(write(race)) == saving.pack(race)

  saving.reload_gives_the_race_back(race)
}

// A link that has lost its end never opens, as its own race or as any other.
pub proof fn lost_end_is_refused(race: Race, text: Str) {
  require race.history.moves.size <= 2000
  require text.size < write(race).size and write(race).starts_with(text)
  claim read(text) is none
}
