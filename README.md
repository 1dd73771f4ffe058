# Sideways Through the Market

This is a puzzle game for a web browser. You're a crab in a fish market, and you want to reach the harbor
steps in as few moves as you can. You only walk sideways, so to turn you have to pinch something and twist.
There are twenty markets to escape from, and a workshop in which to build your own and send them to a friend.

## Starting it

You need Stet, and Node 22.15 or later. Run this in the project's folder, and open http://127.0.0.1:8080.

    stet run --watch

Stet's pages are experimental, and the game has only been tried in Chromium.

## How to play

Press one of the marks on the floor to make its move, or point at one to see what it would do. You can also
use the buttons beside the market, or these keys.

| Key | What it does |
|-|-|
| An arrow | It scuttles to the next cover that way, if that way is sideways. |
| Q or E | It twists counterclockwise or clockwise. |
| 1 to 9 | It does up or undoes a hook on the thing that you hold. |
| Z or Y | It undoes or redoes, and goes on doing so while it's held. |
| R | It starts over. |
| H | It gives a hint. |

The game first opens at market 1, which looks like this. The crab `^` faces up, `B` is a barrel and `=` is
the steps. Each `:` is an awning, each `.` is open floor, and `#` is a counter or the wall.

    # # # # # # # #
    # # # . . . : #
    # . . . . B : #
    # ^ : . : : . #
    # : : . . . . #
    # # # # # # = #

1. Press **Right, Right, Right**. The crab scuttles from awning to awning until it faces the barrel, and all
   that counts as one move.
2. Press **Q**. The barrel weighs 5 lb and the crab only 3½, so the crab swings round it, and now faces left.
3. Press **Down**. The crab scuttles onto the steps. You've escaped in 3, which earns three pearls.

## The rules

### Moving

- **A move** is a scuttle, a twist, or the working of one hook. A move that's refused costs nothing, and the
  page says why.
- **You must end each move under cover,** which is an awning, a tray, a parasol or the steps.
- **A scuttle** goes any distance straight to your left or right, but not through a counter or anything solid.
  Scuttles in a row count as one wherever one would have done the same, and as none if they change nothing.
- **You hold** the thing in front of you. Counters can't be pinched or hooked.
- **A twist turns the lighter side by exactly a quarter.** You're weighed against what you hold and all
  that's hooked to it, however long the chain. If that load is heavier, you swing round the tile that you
  pinch, and face a new way. If it's lighter, it swings round your tile.
- **A twist needs room.** Each tile's contents sweep a circular arc, as a disc one tile wide. When you swing,
  a counter or anything solid stops you. When your load swings, a counter, the steps or any other thing
  stops it. Nothing is ever shoved aside.
- **A hook** joins the thing that you hold to one that lies beside it, until you undo it.
- **You weigh 3½ lb** at the start of each of the twenty. You eat each sardine that you cross, and it adds
  2 lb. A sardine blocks nothing, and stays in view if something is swung onto it.
- **There's never a tie,** since your weight always ends in a half, and all else weighs whole pounds.

Each thing has a tag that gives its weight.

| Thing | Weight | When you meet it |
|-|-|-|
| Bucket | 1 lb | It's solid. |
| Crate | 2 lb | It's solid. |
| Barrel | 5 lb | It's solid. |
| Parasol | 1 lb | You pass under it, and it's cover. |
| Tray | 1 lb for each tile | You pass under it, and it's cover. |
| Hose | 1 lb, whatever its length | You pass over it. |

### Scoring

- A market's par is the fewest moves that escape from it. Par earns three pearls, up to half as many moves
  again (rounded up) earns two, and any other escape earns one. Your own markets don't count toward the 60.
- Undo is free, and also takes back Start over.
- A hint leads to the best score that's still possible without Undo, even if that means scuttling back.

### Building a market

The workshop is reached from the list of markets. A new market starts as an empty floor for a 3½ lb crab, or as
a copy of the start of any market, your own included, with that market's crab.

Pick a tool, and press tiles on the picture. A tray takes its two ends, a hose takes its start, each bend and
its end twice, and a hook takes its two things. Pressing the crab turns it. A drag does the same as those
presses, or lays or clears many tiles as one edit. By keyboard, each tool has a letter, the arrows move over
the tiles, and Enter or Space presses one. Delete removes a piece, Escape cancels, and Z and Y undo and redo.

The − and + buttons change the crab's starting weight by a pound, and each press is an edit. The weight can
be chosen before there's a crab, and stays when the crab is moved, turned or removed. The crab is drawn the
same size whatever it starts at.

An edit that would break one of these building rules is refused with the reason, and changes nothing.

- A floor is 5 to 10 tiles each way, counting its wall. The wall is unbroken but for the steps, which go in
  the bottom row, off the corners.
- An inner tile has open floor, a counter, an awning, a sardine or one thing, so a piece never replaces another.
- The crab starts under an awning, facing any way. It weighs 1½ to 9½ lb, and never a whole number of pounds.
- There are ten things at most. A tray is straight, and has 2 to 4 tiles. A hose is a line of 2 to 6 tiles
  that never branches or touches itself side to side.
- Things that touch may start hooked. Removing a thing removes its hooks.
- A name has 1 to 30 characters, and needn't be unique. A letter with its accents counts as one, and so does
  an emoji, up to 2,000 bytes in all. Spaces at its ends are dropped.

After each edit, the workshop says that the crab or the steps are missing, what the par is, that there's no
way out, or that it's too tangled to check. That check and Hint both give up after trying every move from
50,000 positions, as they count them. Only a market with a par can be played or shared. A par is never saved
or sent, but is worked out again on each visit, before the market opens.

### Sharing a market

A link holds the whole market, after `#market=`, with a checksum. Opening it checks the market, adds it to
yours unless one has that name and layout already, and opens it for play. A link that's damaged, breaks the
building rules or has no par adds nothing, and the page says why. Either way, it's then taken out of the address.

### What the browser keeps

It keeps your best scores, your own markets as you edit them, each market's game, the market that you're in,
and whether the sound is off.

- **A game** is kept after every move, Undo, Redo and Start over. Leaving and coming back never changes it,
  but a market that was left escaped opens at its start. The list marks each game whose count is above 0.
- **After you come back,** Undo takes back one counted move at a time, all the way to the start. What Redo
  could have brought back isn't kept, and nor is a game from before a Start over.
- **A best and a game belong to one market and one layout,** which includes the crab's weight. A changed
  market starts afresh, a renamed one keeps both, and one that's changed back finds them again. Deleting a
  market asks first, and deletes them too.
- **An older market or link** that gives no weight has a 3½ lb crab, and keeps its best and its game.
- **A reload** comes back to the market that this tab was playing or building. If the one that it was playing
  no longer has a par, it opens in the workshop. If it's deleted in any tab, market 1 takes its place.
- **A new tab** opens at the market that was chosen last, in any tab. A reload doesn't count as choosing one.
- **Of two tabs that play one market,** the one that moved last is kept. Each goes on with its own game, in
  the layout that it opened, until it's reloaded or leaves. Playing in one market never drops another's game.
- **Two tabs that build one market** follow each other's edits. A change from elsewhere clears Undo, which
  would erase it.
- **If a market, a game or a score can't be saved,** the page says so, and you can go on. The tab holds the
  market or the game until it's closed or reloaded, and tries again at the next edit or move.
- **If something can't be read,** the page says so, and the rest still work. Such a market can be deleted.
  Such a game, or one that breaks the rules, opens at its start, and the next move replaces it. Such scores
  start afresh at the next escape. The twenty's are saved together, so one damaged best loses them all.
- **A saved best below par** counts as no score, and leaves the others alone.

### Presses, keyboards and screen readers

- **A double press counts once on something that goes away,** such as a dialog's button. The second press does
  nothing if it starts within 0.7 seconds and 48 pixels of the first one's end, even if you meant it. Keys are
  never held up, and nor are presses on something that stays put.
- **A pinch makes no move and no edit,** and doesn't zoom. It lasts from when a second finger lands, anywhere
  on the page, until all have lifted. It drops a drag, but you can still finish what earlier taps began.
- **A key that types a Latin letter goes by its letter.** One that types a letter or a mark of another
  alphabet acts as the key in its place on a US keyboard, also with Ctrl. The top row's 1 to 9 always go by
  place. Punctuation goes by place only in Q's, where it twists.
- **A screen reader is told of each move,** Undo, Redo and Start over: what moved and where to, any change to a
  hook or a sardine, what the crab holds, and the count. It's also told of each refusal, hint, failed save,
  edit and verdict, and of the tile that an arrow moves to in the workshop. Each is said once, even if it has
  the same words as the last. A bad name is refused there at each key, and again as the old one is put back.
- **"The market in words" tells it all that the picture shows,** by column and row, counted from 0 at the top
  left. The last row is called the harbor wall. Neither this nor the announcements can be seen on the page.
- **If the browser resets its graphics,** every picture comes back by itself.

## Known limits

- The hook buttons can call the lower of two trays "upper", and the upper one "lower".
- In high contrast, the pearls on the escape's card can't be seen. Nor can the name of the current market
  in the list, or of the tool that's in hand.
- The check can count one position several times, so it may give up well short of 50,000 that a player
  could tell apart. Hint uses the same search.
- A link that's opened in two tabs at the same instant is added twice.
- Renaming a market in the list clears its Undo in the workshop, even with just one tab open.
- A tab that's still on the page from before weights can't read a market whose crab isn't 3½ lb. If it has
  that market in its workshop, its next edit saves over the newer ones, with no warning. Reload it first.

## What's proved

Stet's prover has shown that these always hold. The next section says what they take on trust.

- **Moves.** The crab is always under cover. A twist turns the lighter side by exactly a quarter, counting all
  that's hooked together, and there's never a tie. Nothing passes through what should stop it, and hooked things
  still touch. A scuttle goes as far as was asked, working a hook changes just that hook, and the crab gains 2 lb
  for each sardine that it crosses. No move changes anything else.
- **Refusals.** A move that the rules allow is never refused, and a refusal's reason is true. A refusal for lack
  of room marks just the tiles that are in the way.
- **The count.** The counted moves are a legal route from the start to the crab, with scuttles joined as the
  rules say. Taking back a kept move removes just the last one, and gives the position before it.
- **Scores.** Pearls follow their rule, a best below par is no score, and only an escape is recorded. A new
  score of par or more never makes a best worse or changes another market's, if the saved scores can be read.
- **Kept games.** A saved half-played game in a walled market reads back as the very same game. Whatever the
  storage holds, a game that's opened is one that legal moves reach from the start, at the count that it's given.
- **Tags.** In play, each thing is given one tag, with its weight by the rules, and a sardine's label is "+2".
- **Building.** Whatever an edit, a link or the storage holds, a layout that's accepted obeys the building
  rules, apart from the one for names. One that obeys them is accepted, once its pieces are in a standard
  order. Play starts with just what was built. Choosing a weight changes no piece, and placing or removing a
  piece never changes the weight. A refused weight, Enter or Space leaves the market as it was.
- **Your markets.** A saved market and a link each read back as the very same name and layout. No two layouts
  share the code that bests and games are stored under. Saving or deleting a market, its best or its game never
  asks to change what's stored for another, and no market is deleted without a yes.

Your market only gets a par if that many legal moves reach the steps. That's checked on every call, by playing
the route again.

The proofs say nothing about a call that panics, as one would if a coordinate overflowed, or if the start of one
of the twenty broke a rule. Those about saving and drawing rest on Stet's experimental model of a page.

## What's only tested

- **The search** is proved to be offered every legal move in a walled market, and no more is proved of it. Tests
  check that each of the twenty is walled in and has the right par, that your markets' pars and "no way out"
  agree with a plain search, that hints lead to the best score, and that it stops at its limit.
- **A sweep's shape** is proved to follow a formula. A test compares that with a moving disc, on every arc that
  fits in a market.
- **Each thing's weight,** the usual 3½ lb, and which things are near enough to hook are taken by the proofs from
  the code itself. A second, plain version of the rules has to agree with it on best routes and random rambles.
- **The rest of Undo, and all of Redo and Start over,** are compared with a plain record on random play.
- **That an edit does just what you asked** is compared with a plain record on random edits. Tests also cover
  names, the standard order, copies, the reason for a refusal, and that a refused click, tap or Delete
  changes nothing.
- **The storage and the address** are tested with reloads, several tabs, full and damaged storage, damaged
  links, and markets from before weights. That covers whether each change is really saved, in the right place.
- **The page** is tested by keys on eleven keyboards, by mouse and by touch, with double presses and pinches, and
  at a phone's size. Tests read back its figures and words, sample its pictures, and listen for its announcements
  and sounds. The one that reads the tags knows only the bold digits of DejaVu Sans and Liberation Sans.
- **The built site** is given a graphics reset, a refused clipboard, the mouse's other buttons, a link of a
  megabyte, a list of 1,001 markets, and a tangle that takes about six seconds to give up on.

Nothing checks the tags that are drawn in the workshop, or what the notes sound like. No real phone or screen
reader has been tried.

## For a programmer

    stet test --scripts # runs the tests, which need Chromium
    stet prove          # proves the claims
    stet release        # writes the site to site/dist

| In site/src | What's there |
|-|-|
| rules/ | This is the game, with no page in it. Start at market.stet. levels.stet has the twenty, and layout.stet has the building rules. |
| game, timeline, venue | These hold the state of play, Undo and Redo, and the market that it's in. |
| workshop/ | bench.stet says what a press does, drafting.stet has the state, and remarks.stet has the words. |
| navigation, verdicts, sharing | These choose the screen, run the checks, and make links. |
| places, bests, kept_games, shelf, locker | These keep a tab's place, the scores, the games and your markets in the browser. |
| controls, commands, presses, pointers | These say what a press or a key means, whether it was meant, and how a picture follows it. |
| picture, board, still_canvas, camera, motion, art/ | These paint the market, also partway through a move. |
| app, panel, escape_card, level_list, own_markets, help, badges, warnings | These are the other views. |
| words, narration, message, sound, speaker | These are what the page says, tells a screen reader, and plays. |

rules/rulebook.stet and rules/bylaws.stet define the words that the claims use. They, and the tests' plain models
and records, repeat the rules on purpose, so keep each apart from the code that it checks.

A page test opens and reads the page with player.tests, uses a tile with tiles.tests, waits with pauses.tests, and
builds with builder.tests. `forged` in rules/design.tests makes a link that breaks the rules. The scripts in test/
do what a page test can't, through test/support/player.mjs.

The page uses Stet's look, icons, dialogs, tooltips, shortcuts and undo. It leaves out toasts, since a refusal or a
hint has to stay until the crab moves, and go as soon as it does. It leaves out data_table, since "Your markets" is
a list of cards with no columns to sort. It leaves out `storage.records`, so that a market is kept in the same store
as its bests and games, and is deleted with them. It leaves out gestures, since nothing here zooms, and a second
finger counts wherever it lands.
