import test_tabs { BrowserTab, css, open_tab, wait }
import ./helpers { neck_and_neck }
import ./page_helpers { car_floors, open_lesson, open_saved, start_game }

with test_tabs, Speaker = FakeSpeaker {}

type FakeSpeaker {}

FakeSpeaker is Speaker {
  fn wake(self) -> Speaker.wake { :awake }

  fn strike(self, _frequency: F64, _delay: Duration) {}
}

const golds_bell: List<F64> = [784.0, 1046.5]

fn notes_struck() -> List<F64> { Speaker.strike.calls.map(call => call.args.frequency) }

// Gold is to move, with a guest in A on floor 6.
fn open_below_the_roof() -> BrowserTab {
  open_saved([:drive(:pearl, 2), :drive(:iris, -1)], skill: none)
}

test "the bell can be switched off, and stays off" {
  tab = open_tab("/")
  expect tab.attribute("Bell", "aria-pressed") == "true"
  tab.click("Bell")
  tab.reload()
  expect tab.attribute("Bell", "aria-pressed") == "false"
}

test "the bell doesn't ring for a drive that's undone on the way, and rings once when it's redone" {
  tab = open_below_the_roof()
  tab.click("Drive A to the roof")
  wait(300ms)
  tab.click("Undo")
  wait(3s)
  expect notes_struck() == []
  tab.click("Drive A to the roof")
  wait(3s)
  expect notes_struck() == golds_bell
}

type Interruption = nothing | undo | new_game | lesson | another_tab | bell_off

test "whatever cuts a drive off, and whenever, the bell rings just if the car was seen at the roof" {
  (interruption, moment) = (each(Interruption.all), each(1, 4, 6))
  tab = open_below_the_roof()
  before = tab.stored(:local, "race")
  tab.set_frame_rate(20)
  tab.click("Drive A to the roof")
  var is_due = false, is_wanted = true
  for step in 0..12 {
    if is_wanted and car_floors(tab)[0] == 8.0 { is_due = true }
    expect notes_struck() == if is_due { golds_bell } else { [] }
    if step == moment {
      match interruption {
        :nothing => {}
        :undo => tab.press("u")
        :new_game => {
          start_game(tab, [])
          tab.click("Give it up")
        }
        :lesson => open_lesson(tab, 3)
        :another_tab => tab.store(:local, "race", before)
        :bell_off => {
          tab.click("Bell")
          is_wanted = false
        }
      }
    }

    wait(200ms)
  }

  expect is_due == (interruption == :nothing or moment == 6)
}

test "with reduced motion, the bell rings as the move is made" {
  tab = open_below_the_roof()
  tab.set_reduced_motion(true)
  tab.click("Drive A to the roof")
  expect notes_struck() == golds_bell
}

test "a ring that the browser won't allow is dropped, and doesn't sound with the next" {
  tab = open_saved(neck_and_neck() + [:drive(:pearl, 1)])
  refusal: Speaker.wake = each(:timed_out, :silent)
  for _ in 0..2 { Speaker.wake.answer_next(refusal) }
  wait(3s)
  expect tab.is_visible(css(".result.jade")) and notes_struck() == []

  tab.click("Undo")
  wait(1s)
  tab.click("Drive B to the roof")
  wait(3s)
  expect notes_struck() == golds_bell
}

test "a car that brings a guest of each crew rings both their bells" {
  tab = open_saved([:drive(:rose, 2), :transfer(5, 1)], skill: none)
  tab.click("Drive B to the roof")
  wait(3s)
  expect notes_struck() == golds_bell + [659.3, 523.3]
}

test "the bell rings in a lesson too, unless it's left first" {
  (tab, is_left) = (open_tab("/"), each(false, true))
  open_lesson(tab, 1)
  tab.click("Drive B to the lobby")
  if is_left { tab.click("Back to my game") }
  wait(3s)
  expect notes_struck() == if is_left { [] } else { golds_bell }
}
