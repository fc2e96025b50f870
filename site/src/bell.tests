import test_tabs { BrowserTab, open_tab, wait }
import ./page_helpers { open_saved }

with test_tabs, Speaker = FakeSpeaker {}

type FakeSpeaker {}

FakeSpeaker is Speaker {
  fn strike(self, _frequency: F64, _delay: Duration) {}
}

const golds_bell: List<F64> = [784.0, 1046.5]

fn notes_struck() -> List<F64> { Speaker.strike.calls.map(call => call.args.frequency) }

// Gold is to move, with a guest in A on floor 6.
fn open_below_the_roof() -> BrowserTab {
  open_saved([:drive(:pearl, 2), :drive(:iris, -1)], skill: none)
}

test "the bell can be switched off, and stays off" {
  tab = open_tab("/")
  expect tab.attribute("Bell", "aria-pressed") == "true"
  tab.click("Bell")
  tab.reload()
  expect tab.attribute("Bell", "aria-pressed") == "false"
}

test "the bell doesn't ring for a drive that's undone on the way, and rings once when it's redone" {
  tab = open_below_the_roof()
  tab.click("Drive A to the roof")
  wait(300ms)
  tab.click("Undo")
  wait(3s)
  expect notes_struck() == []
  tab.click("Drive A to the roof")
  wait(3s)
  expect notes_struck() == golds_bell
}
