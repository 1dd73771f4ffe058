# Reviews

## 2027-01-09, at aa2edac

I drove the built site in Chromium. Tiles are (column, row), counted from 0 at the top left.

**What I tried, and found right.**

- About 1,100 random markets of every weight, opened by link, against a model of my own that turns things
  through real angles. It agreed on 829 with no way out and on 265 pars. In those 265 it also agreed on
  the crab's place, weight and count through random moves, Undos and reloads, and the hints led to par.
- Links with odd names, weights out of range, numbers up to 2^63 and damaged endings.
- Blocked and full storage, keys behind a dialog, a drag let go outside, a name typed between edits,
  a double press on Delete, and screens from 320x568 up.

### Bugs, worst first

**1. A double click in a dialog also presses the market behind it.** The window is 1440x900.

- Input: copy Washing Down, and escape in 12. Make two more markets. Open the list, scroll to its end, and
  double-click the copy's Edit, with 120 ms between the clicks.
- Right: the workshop opens on the market as it was. Nobody asked for an edit.
- Seen: an awning is placed at (7,6), and saved. The market is now another layout, so it has 0 of 3 pearls
  where it had 3. Only the awning shows that anything happened, and after a reload there's no Undo.
- Likewise, a double click on Table Service in the list opens it with a move made and a count of 1. At
  1920x1080, one on "Start building" puts an awning at (6,5) of the empty floor.

**2. A reload goes to the market that another tab opened, even if that tab is closed.**

- Input: in The Last Tide, press Right, Right, E. Open a friend's link in a second tab, and close that tab.
  Back in the first, press E, 2, E, and reload.
- Right: The Last Tide, with a count of 5. README.md says "A reload comes back to the market that you were
  playing or building."
- Seen: the friend's market, with a count of 0. A tab in the workshop is taken out of it in the same way.
  No game is lost. The two tests named "two tabs that take turns…" expect this, against README.md.

**3. The check gives up on a market with far fewer than 50,000 different positions.**

- Input: on a floor of 7 by 7, put trays at (2,1) to (2,2) and (3,1) to (3,2), parasols at (1,3), (2,4) and
  (3,5), a counter at (5,3), and the steps at (5,6). Leave (5,1), (4,2), (4,3), (3,4) and (4,4) open, and put
  awnings on the other inner tiles. The crab is 3½ lb, at (1,2), facing right.
- Right: "There's no way out." README.md says that it gives up only after "50,000 different positions". By
  my model this market has 10,533 that a player could tell apart, by their tiles, hooks and crab.
- Seen: "It's too tangled to check." I found no market that loses its par in this way.

**4. The hook buttons can call the lower tray "upper", and the upper one "lower".**

- Input: on a floor 10 wide and 9 high, put trays at (1,4) to (1,6) and (4,4) to (6,4), a crate at (2,4), a
  barrel at (8,4), awnings at (7,4), (2,5), (4,5) and (8,5), the crab at (4,5) facing up, and the steps at
  (7,8). Play Q, Left, Left, and then 1, which is "Hook the upper tray".
- Right: it hooks the tray in rows 3 to 5, which the picture shows as the higher of the two.
- Seen: it hooks the tray in rows 4 to 6, for a move. The higher one's button says "Hook the lower tray".

### Gaps that README.md names, for the owner to decide

I tried each of these, and each could hurt a user.

- **A tab on the page from before weights can erase work.** README.md only says that it can't read the market.
  With a copy of Two Crates open in both pages' workshops, I chose 2½ lb and added a barrel in the new one.
  The old one gave no warning, and its next edit saved over both. The new tab followed it, and had no Undo.
- **One damaged best loses all twenty.** With one figure in the saved scores turned into text, the page said
  that it couldn't read them. The next escape started them afresh, without the other market's sound best.
- **One move in a forgotten tab replaces a longer game.** A game of 5 moves in The Last Tide gave way to 1.
- **Start over can't be undone after a reload,** and it's a single key, R, that asks nothing.
- **Whole pounds are refused,** though the ticket says "to the half pound". That's README.md's open question.
