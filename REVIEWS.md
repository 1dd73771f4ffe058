# Reviews

## 2027-01-09, at aa2edac

I drove the built site in Chromium. Tiles are (column, row), counted from 0 at the top left.

**What I tried, and found right.**

- About 1,100 random markets of every weight, opened by link, against a model of my own that turns things
  through real angles. It agreed on 829 with no way out and on 265 pars. In those 265 it also agreed on
  the crab's place, weight and count through random moves, Undos and reloads, and the hints led to par.
- Links with odd names, weights out of range, numbers up to 2^63 and damaged endings.
- Blocked and full storage, keys behind a dialog, a drag let go outside, a name typed between edits,
  a double press on Delete, and screens from 320x568 up.

### Bugs, worst first

**1. A double click in a dialog also presses the market behind it.** The window is 1440x900.

- Input: copy Washing Down, and escape in 12. Make two more markets. Open the list, scroll to its end, and
  double-click the copy's Edit, with 120 ms between the clicks.
- Right: the workshop opens on the market as it was. Nobody asked for an edit.
- Seen: an awning is placed at (7,6), and saved. The market is now another layout, so it has 0 of 3 pearls
  where it had 3. Only the awning shows that anything happened, and after a reload there's no Undo.
- Likewise, a double click on Table Service in the list opens it with a move made and a count of 1. At
  1920x1080, one on "Start building" puts an awning at (6,5) of the empty floor.

**2. A reload goes to the market that another tab opened, even if that tab is closed.**

- Input: in The Last Tide, press Right, Right, E. Open a friend's link in a second tab, and close that tab.
  Back in the first, press E, 2, E, and reload.
- Right: The Last Tide, with a count of 5. README.md says "A reload comes back to the market that you were
  playing or building."
- Seen: the friend's market, with a count of 0. A tab in the workshop is taken out of it in the same way.
  No game is lost. The two tests named "two tabs that take turns…" expect this, against README.md.

**3. The check gives up on a market with far fewer than 50,000 different positions.**

- Input: on a floor of 7 by 7, put trays at (2,1) to (2,2) and (3,1) to (3,2), parasols at (1,3), (2,4) and
  (3,5), a counter at (5,3), and the steps at (5,6). Leave (5,1), (4,2), (4,3), (3,4) and (4,4) open, and put
  awnings on the other inner tiles. The crab is 3½ lb, at (1,2), facing right.
- Right: "There's no way out." README.md says that it gives up only after "50,000 different positions". By
  my model this market has 10,533 that a player could tell apart, by their tiles, hooks and crab.
- Seen: "It's too tangled to check." I found no market that loses its par in this way.

**4. The hook buttons can call the lower tray "upper", and the upper one "lower".**

- Input: on a floor 10 wide and 9 high, put trays at (1,4) to (1,6) and (4,4) to (6,4), a crate at (2,4), a
  barrel at (8,4), awnings at (7,4), (2,5), (4,5) and (8,5), the crab at (4,5) facing up, and the steps at
  (7,8). Play Q, Left, Left, and then 1, which is "Hook the upper tray".
- Right: it hooks the tray in rows 3 to 5, which the picture shows as the higher of the two.
- Seen: it hooks the tray in rows 4 to 6, for a move. The higher one's button says "Hook the lower tray".

### Gaps that README.md names, for the owner to decide

I tried each of these, and each could hurt a user.

- **A tab on the page from before weights can erase work.** README.md only says that it can't read the market.
  With a copy of Two Crates open in both pages' workshops, I chose 2½ lb and added a barrel in the new one.
  The old one gave no warning, and its next edit saved over both. The new tab followed it, and had no Undo.
- **One damaged best loses all twenty.** With one figure in the saved scores turned into text, the page said
  that it couldn't read them. The next escape started them afresh, without the other market's sound best.
- **One move in a forgotten tab replaces a longer game.** A game of 5 moves in The Last Tide gave way to 1.
- **Start over can't be undone after a reload,** and it's a single key, R, that asks nothing.
- **Whole pounds are refused,** though the ticket says "to the half pound". That's README.md's open question.

## 2027-01-09, second review, at d34dec3

I drove the built site in headless Chromium, and looked where the review above didn't. Its findings still
stand, since no code has changed. I had no real phone or screen reader.

**What I tried, and found right.**

- About 9,000 random keys, clicks, taps, drags and resizes. Nothing panicked, and at each of 249 stops a new
  tab showed the same market, name, figures and floor.
- Copies of the twenty at all nine weights. Only Washing Down at 9½ lb is too tangled, and rightly: my own
  model finds 191,749 positions and no way out. Following the hints escapes in par in markets 1 to 19.
- Sixty markets of 10 by 10 with ten things. No check took 5 seconds or 150 MB, and the page kept answering.
- Coming Back to a page whose market another tab had changed or deleted, a tap outside a dialog, a score
  that's saved late once there's room, Caps Lock, Ctrl+Z in the name, broken % escapes in a link, and dark mode.

### Bugs, worst first

**1. A pinch to zoom edits the market, or makes a move.** The screen is 360x640, with touch.

- Input: copy Two Crates, escape in 4, and press "Edit it". Put two fingers on (3,3) and (4,2), spread them
  to (2,4) and (5,1), and lift them.
- Right: the market is as it was, whether or not the picture zooms. That was no press or drag of a tool.
- Seen: an awning is placed at (5,1), and saved. After a reload the market has 0 of 3 pearls where it had 3.
  With Remove in hand, it removes the crate at (4,2) and the awning at (5,2), and there's no way out.
- Likewise, in market 1, fingers spread from (3,2) and (4,3) to (2,1) and (5,3) scuttle the crab, for a move.

**2. The floor vanishes once the browser resets its graphics, and doesn't come back.**

- Input: open Morning Rush, and have the browser lose and restore its canvases, as it does when its GPU
  process restarts. I started Chromium with `--enable-gpu --use-gl=angle --use-angle=swiftshader
  --enable-unsafe-swiftshader --ignore-gpu-blocklist --enable-gpu-rasterization`, and sent it
  `Browser.crashGpuProcess`. Both canvases got `contextlost` and then `contextrestored`.
- Right: the whole market is drawn again. It can't be played without seeing the cover and the steps.
- Seen: the crab and the clutter float on a dark ground, with no awnings, counters or steps. It stays so
  through moves, Undo, Start over and choosing that market again. Resizing the window mends it.
- In the workshop the whole picture is blank, and so are the tools' pictures, which an edit doesn't mend.

**3. A double click on "Next market" makes a move in the next market.** This is like the first review's
bug 1, but with no dialog. The window is 1440x900.

- Input: escape Two Crates by Right, Right, 1, Q, Down. Double-click "Next market", with 120 ms between clicks.
- Right: Let It Go opens at its start, with a count of 0.
- Seen: the crab has scuttled to (4,2), and the count is 1, also after a reload. It happens on the way into
  markets 3, 7, 9, 11, 13, 15 and 19, and by a double tap at 390x844 on the way into market 10.

**4. A refusal isn't announced if it has the same words as the one before.**

- Input: in market 1, press Q and then E. Or press Up and then Down.
- Right: each is announced. README.md says that moves are, and "So are refusals and hints."
- Seen: the first key's refusal goes into a live region. The second key changes no live region at all, so a
  screen reader has nothing to say about it. Asking for a hint again is silent in the same way.

**5. In high contrast, the pearls and the current market's name can't be seen.**

- Input: turn on `forced-colors: active`, as a Windows contrast theme does. Escape Two Crates in 4, open the
  list, and then open the workshop.
- Right: the card shows three pearls, and every market and tool has its name.
- Seen: the escape's card has a blank in place of its pearls. In the list, market 6's card has no number or
  name that can be read. Nor has the tool that's in hand.

**6. A link that's opened in two tabs at the same instant is added twice.** It's rare, and loses nothing.

- Input: open one link, whose market is new to the browser, in two tabs with no pause between them.
- Right: one market. README.md says that it's added "unless one has that name and layout already".
- Seen: two, in 10 tries of 10. With a pause of 20 ms or more there was one, in 20 tries of 20.

### A gap that README.md names, for the owner to decide

- **Renaming a market in the list clears its Undo, even with just one tab.** README.md says that "a change
  from elsewhere" does, but says so of two tabs. In a copy of Two Crates I removed a crate, renamed the market
  in the list, and closed the list. Undo was disabled, so the crate had to be put back from memory.
