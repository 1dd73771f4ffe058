// What a page test waits for. Its clock only moves while it waits.
import test_tabs { wait }

// A test's tab paints ten frames a second.
pub fn wait_for_paint() { wait(200ms) }

// The last move has been shown to its end.
pub fn wait_for_animation() { wait(1s) }

// Presses pass through the escape's card while it's arriving.
pub fn wait_for_card() { wait(1s) }

// After this, a press on the spot of the last one isn't taken for the second half of a double
// press.
pub fn wait_out_double_press() { wait(1s) }

// One of your own markets is checked before it opens. This is too short for a tangled one.
pub fn wait_for_check() { wait(1s) }

// The page takes in a link, a new size or what another tab has saved.
pub fn wait_for_news() { wait(100ms) }
