import test_tabs { wait }
import ./helpers { is_pressed, open_page, text_of }
import ./rules/notation { known }

test "a row sounds the frames that it raises" {
  expect notes_of_row(known("r1r2-b14b").weft(0)).map(note => note.from) == [293.7, 440.0]
}

test "the sound is off at first, and a flight plays through with it on" with test_tabs {
  set_time_limit(120s)
  tab = open_page()
  expect not is_pressed(tab, "Sound")
  tab.click("Sound")
  tab.click("Weave and fly")
  wait(11s)
  expect is_pressed(tab, "Sound") and text_of(tab, "#lost") == "4"
}
