import test_tabs
import ./player { choose_level, move_count, open_game, press_all }

type SilentSpeaker {}

SilentSpeaker is Speaker {
  fn play(self, _note: Note) {}
}

with test_tabs, Speaker = SilentSpeaker {}

test "an escape plays notes with the sound on, and none with it off" {
  set_time_limit(2m)
  tab = open_game()
  tab.click("Turn sound off")
  press_all(tab, "right right right q down")
  expect move_count(tab) == "3" and Speaker.play.calls.is_empty()

  tab.click("Turn sound on")
  press_all(tab, "r right right right q down")
  expect move_count(tab) == "3" and not Speaker.play.calls.is_empty()
}

test "hooks, sardines and refusals are silent too, after a reload" {
  set_time_limit(2m)
  is_off = each(true, false)
  tab = open_game()
  choose_level(tab, "The Last Tide")
  if is_off { tab.click("Turn sound off") }
  tab.reload()
  for key in "left right right e e 2 e".words() {
    heard = Speaker.play.calls.size
    tab.press(key)
    expect (Speaker.play.calls.size == heard) == is_off
  }
}
