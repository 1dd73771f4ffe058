# Sideways Through the Market

A puzzle in twenty fish markets. You're a crab that can only walk sideways, and you want the harbor
steps. To turn, you pinch something and twist. If it's heavier, you swing round it, and if it's
lighter, it swings round you, along with all that's hooked to it. Hook and unhook the clutter to make
the pivots and the shade that you need, and get out in par for three pearls.

Press the marks on the floor, or point at one to see what it would do. By keyboard, the arrows
scuttle, Q and E twist, the number keys work the hooks, Z undoes and H gives a hint. The browser
remembers your best scores, which market you're in, and each market's half-played game. In the
workshop you can build markets of your own, with a lighter or a heavier crab, learn their par, and send
them to a friend. If the browser resets its graphics, every picture comes back by itself.

It's written in Stet, whose pages are experimental, and it has only been tried in Chromium.

    stet run --watch    # serves it at http://127.0.0.1:8080, and needs Node 22.15 or later
    stet test --scripts # the page's tests need Chromium
    stet prove
    stet release        # writes the site to site/dist

## The workshop

It's reached from the list of markets. A new market starts as an empty floor, or as a copy of the start
of any market, your own included.

Pick a tool, and press tiles on the picture. A tray takes its two ends, a hose its start, each bend and
its end twice, and a hook its two things. Pressing the crab turns it. A drag does the same as those
presses, or covers many tiles with awnings, counters or sardines, or clears them, as one edit. By
keyboard, each tool has a letter, the arrows move over the tiles, Enter or Space presses one, Delete
removes a piece, Escape cancels, and Z and Y undo and redo.

The − and + beside the verdict take a pound off the crab's starting weight, or add one, and each press is
an edit. A new floor starts at 3½ lb, and a copy has its original's weight. It can be chosen before
there's a crab, and stays when the crab is moved, turned or removed. The crab is drawn the same size
whatever it starts at.

**The building rules.** An edit that would break one is refused with the reason, and changes nothing.

- A floor is 5 to 10 tiles each way, counting its wall. The wall is unbroken but for the steps, which
  go in the bottom row, off the corners.
- An inner tile has open floor, a counter, an awning, a sardine or one thing. So a piece never
  replaces another, which has to be removed first. The crab starts under an awning, facing any way.
- The crab starts at 1½ to 9½ lb, and never at a whole number of pounds.
- There are ten things at most. A tray is straight, of 2 to 4 tiles. A hose is a line of 2 to 6 tiles
  that never branches or touches itself side to side.
- Things that touch may start hooked. Removing a thing removes its hooks.
- A name has 1 to 30 characters, and needn't be unique. A letter with its accents counts as one, and so
  does an emoji, up to 2,000 bytes in all. Spaces at its ends are dropped.

**Checking.** After each edit the workshop says that the crab or steps are missing, what the par is,
that there's no way out, or that it's too tangled to check. It gives up once it has tried every
move from 50,000 positions, as it counts them, and so does Hint. Only a market with a par can be played or shared.

**Keeping.** Your markets are saved as you edit, and listed under "Your markets".

- They play like the twenty, but don't count toward the 60 pearls.
- A par is never saved or sent. It's worked out again on each visit, before the market opens.
- A best and a kept game belong to one market and the layout that they were played on. A changed market
  starts afresh, a renamed one keeps both, and one that's changed back finds them again. The crab's
  weight is part of the layout.
- The twenty have a 3½ lb crab, and so does any market or link from before its weight could be chosen.
  Those keep their bests and kept games.
- If a market can't be saved or read, the page says so, and the rest still work. One that can't be saved
  lasts until the page is closed, and is tried again at its next edit. One that can't be read can be deleted.
- A reload comes back to the market that this tab was playing or building, whatever other tabs have opened.
  If the one that it was playing no longer has a par, it opens in the workshop. If it's deleted, in any tab,
  market 1 takes its place.
- A new tab opens at the market that was chosen last, in any tab. A reload doesn't count as choosing one.
- Two tabs that build one market follow each other's edits. A change from elsewhere clears Undo, which
  would erase it. A tab that's playing goes on in the layout that it opened.

**Sharing.** A link holds the whole market. Opening it checks the market, adds it to yours unless one
has that name and layout already, and opens it for play. A link that's damaged, breaks the building
rules or has no par adds nothing, and the page says why. The market follows `#market=`, in Stet's binary
format with a checksum, and is taken out of the address once it has been dealt with. To make a link for a
plan that breaks the rules, use `forged` in rules/design.tests. A market at 3½ lb is written just as it was
before there were weights. A tab that's still open on the older page can't read one of any other weight
until it's reloaded.

## Kept games and scores

- Each market keeps its own game, as it stands after every move, Undo, Redo and Start over. Leaving and
  coming back never changes it or its count. A market that was left escaped opens at its start.
- The list of markets marks those that have a game under way, which is one with a count above 0.
- After coming back, Undo takes back one counted move at a time, all the way to the start. What Redo
  could have brought back isn't kept, and nor is a game from before a Start over.
- With two tabs in one market, the one that moved last is kept. Each tab goes on showing its own game
  until it's reloaded or leaves that market. Playing in one market never drops another's game.
- If a game can't be saved, the page says so and play goes on. That tab still has it after a visit to
  another market, but a reload brings back the last one that was saved.
- Whatever is in the browser's storage, a game that's opened is one that legal moves reach from the
  market's start, at the count shown. If a kept game can't be read, or the rules wouldn't allow it, the
  market opens at its start and says why. The next move there replaces it.
- A saved best below par counts as no score, and leaves the other markets' scores alone.
- If a score can't be saved, the page says so. If the saved ones can't be read, it says that too, until
  the next escape starts them afresh.

## Presses that weren't meant

**A double click or tap.** When a press removes what it pressed, as by closing a dialog or a card, another
does nothing if it starts within 0.7 seconds of that one's end, and within 48 pixels of it. So a slower
double click counts as two presses, and a press that you did mean is lost if it's that quick and that near.
Keys are never held up, and nor are presses on something that stays put.

**A pinch.** Once a second finger is down, anywhere on the page, that touch makes no move and no edit until
all its fingers have lifted. A drag that was under way is dropped, but a tray, a hose or a hook that earlier
taps began can still be finished. The picture doesn't zoom.

## Other keyboards

A key that types a Latin letter goes by its letter. One that types a letter of another alphabet, or a
mark such as a Thai vowel, acts as the key in its place on a US keyboard, also with Ctrl. The top
row's 1 to 9 always go by place. Punctuation goes by place only in Q's, where it twists.

## Screen readers

Each move, Undo, Redo and Start over is announced: what moved and where it ended, a hook's change, a
sardine eaten or put back, what the crab now holds, and the count. So are refusals and hints. In the
workshop, so is each edit, Undo, Redo and verdict, and the tile that an arrow moves to.

Each is announced once, every time, even if it has the same words as the last. So is a save that fails,
and a refused name or link. The workshop refuses a bad name at each key that leaves one in the field, and
again as it puts the old name back.

Under the heading "The market in words" is all that the picture shows, by column and row, counted from
0 at the top left. The last row is called the harbor wall, as it's drawn. Neither this nor the
announcements can be seen on the page.

## Where the brief was silent

- **A tie can't happen.** The crab's weight always ends in a half, and everything else weighs whole
  pounds. So a crab of whole pounds is refused in every market. A sardine that it crosses adds 2 lb,
  which is this page's own idea.
- **Loose things block a sweep too.** The brief only names fixed ones, but a twist never shoves or
  passes through what it isn't turning. The crab itself fits under trays and parasols, and over hoses.
  A sardine blocks nothing, and stays in view if something is swung onto it.
- **A sweep is real geometry.** Each tile's contents count as a disc one tile wide, on a circular arc.
- **The pivot** is the pinched tile when the crab swings, and the crab's tile when its load does.
  Counters can't be pinched or hooked.
- **Cover** is an awning, a tray, a parasol or the steps.
- **A move** is a scuttle of any length, a twist, or doing up or undoing one hook on the thing that's
  held. Scuttles in a row count as one wherever one would have done the same, and as none if they
  change nothing.
- **A hint** leads to the best score that's still possible without Undo, even if that means
  scuttling back.

## Known limits

- The hook buttons can call the lower of two trays "upper", and the upper one "lower".
- In high contrast, the pearls on the escape's card can't be seen. Nor can the name of the current market
  in the list, or of the tool that's in hand.
- The check can count one position several times, so it may give up well short of 50,000 that a player
  could tell apart. Hint uses the same search.
- A link that's opened in two tabs at the same instant is added twice.
- Renaming a market in the list clears its Undo in the workshop, even with just one tab open.
- A tab that's still on the page from before weights can't read a market whose crab isn't 3½ lb. If it has
  that market in its workshop, its next edit saves over the newer ones, with no warning. Reload it first.

## The rules, and how they're checked

### Proved

**Moves.** These hold for every move in every market. The claims are in rules/market.stet, and their
terms are defined in rules/rulebook.stet.

- The crab is under cover at the start, and after every move.
- A twist turns the lighter side by exactly a quarter, and the heavier side stays put. The two sides
  never weigh the same. No other move turns the crab or shifts the clutter.
- The weight that counts is that of the pinched thing and of everything that's hooked to it, however
  long the chain, with each counted once and nothing else.
- No twist is made if its sweep hits a counter. A swinging crab also misses every bucket, crate and
  barrel, and a swinging load misses the steps and every thing that isn't part of it.
- A scuttle goes straight to the side, as far as was asked, and never through anything solid.
- The crab never ends up inside anything solid, clutter never ends up on a counter, the steps or other
  clutter, and things that are hooked together still touch.
- Working a hook changes just that hook, and a scuttle or a twist changes none.
- The crab eats just the sardines that it crosses, and gains 2 lb for each. No other move changes its
  weight.
- A move that the rules allow is never refused, and a refusal's reason is true. A refusal for lack of
  room marks all the tiles that are in the way, and no others.

**The count, kept games and scores.**

- The moves that are counted are a legal route from the start to where the crab is. A twist or a hook
  costs one, a scuttle costs one at most, and a refusal costs nothing.
- Scuttles in a row count as one wherever one would have done the same, and as none if they change nothing.
- A half-played game that's saved comes back as the very same game, with the same count. This relies on
  the market being walled in, which for the twenty is only tested.
- Whatever the storage holds, a game that's opened is one that legal moves reach from that market's
  start, at the count that it's given.
- Taking back a kept move removes just the last counted one, and gives the position before it. The rest
  of Undo, and all of Redo and Start over, are only tested.
- Three pearls are for par, and two are for up to half as many moves again, rounded up.
- A saved best counts if it's par or more, and is otherwise no score.
- A score is only recorded once the crab has reached the steps.
- A new score of par or more never makes a best worse, or changes another market's, as long as the saved
  scores can be read. The twenty's are saved together, so if one can't be read, the next escape loses the rest.
- In play, each thing is given one tag, with its weight by the rules, and a sardine's label is "+2". Nothing
  checks the tags that are drawn in the workshop.

**The workshop.** The building rules are defined in rules/bylaws.stet.

- Whatever an edit, a link or the storage holds, a layout that's accepted obeys the building rules. The
  rule for names is only tested, and so is the reason that a refusal gives.
- A layout that obeys them is accepted, once its pieces are sorted into a standard order. The sorting is
  only tested.
- Play starts with just the tiles, things, hooks and crab that were built, at the weight that was chosen.
- Choosing a weight changes no piece, and placing or removing a piece never changes the weight. It's only
  tested that an edit does just what you asked, such as never replacing a piece, and that a copy matches
  its original.
- A refused weight, or a refused press of Enter or Space, leaves the market as it was. For the mouse, a
  finger and the Delete key, that's only tested.
- One of your markets only gets a par if that many legal moves reach the steps. That's checked on every
  call, by playing the route again.
- A saved market and a link each read back as the very same name and layout, with the crab's weight. That
  damage to either is noticed is only tested.
- Bests and kept games are stored under a code for the layout, and no two layouts share a code, even if
  only the weight differs. That a layout from before weights still has its old code is only tested.
- Saving or deleting one of your markets, or saving its best or its game, never asks to change what's
  stored for another.
- No market is deleted without a yes.

### Where the proofs stop

All of these are only tested:

- **The search.** It's proved to be offered every legal move in a walled market. That a par is the fewest
  moves, that a hint is the best one, "no way out" and the limit of 50,000 positions aren't proved.
- **The page around the rules.** That a key or a press asks for the move or the edit that you meant, that
  the right figures and words are shown, that what's drawn is in its place and can be seen, and all that a
  screen reader is told. That includes telling a double press or a pinch from a press that you meant.
- **The storage and the address.** That each change is really saved and read back, under the right market
  and layout, that a reload finds this tab's market, and that a link gets into the address and out again.
- **A sweep's shape.** A sweep is proved to follow a formula, but not that the formula is what a moving
  disc would hit. The test tries every arc that fits in a market.
- **What the claims take from the code itself.** That's each kind of thing's weight, the usual crab's
  3½ lb, and which things are near enough to hook.

The proofs say nothing about a call that panics, as one would if a coordinate overflowed, or if the start
of one of the twenty broke a rule. Those about saving and drawing rest on Stet's experimental model of a page.

### Tested

- A second, plain version of the rules has to agree on every move along each best route, and on
  random rambles from it, and by a crab of each weight. A plain version of the count has to agree on
  random rambles, and on every run of up to five scuttles along two rows of sardines.
- That every market is walled in and can be escaped, and that its par is the fewest moves possible.
- That the hints still lead to par after a needless scuttle anywhere on a best route, and that no other
  move does better, for every opening of up to four moves in one small market.
- That each animation ends where the rules put things, and that a refusal's words name the obstacle.
- The page: keys, clicks, drags, touch, Undo, hints, saving, two tabs and a phone's layout. The tests
  read back its figures, and sample the canvas for the crab, a swung load, hooks, sardines, shade
  and the previews. They also check that nothing swung onto a sardine hides it, and that a tap on the
  steps doesn't press the card that follows.
- That a double press does just what a single one does, for nineteen ways to close a dialog, a card or a
  screen, by mouse and by finger. That random touches of two or three fingers change nothing, in play and
  with each tool.
- The digits on the tags, which are read off the canvas for each kind of thing, and after a swing.
  That test knows the bold digits of DejaVu Sans and Liberation Sans, and may misread another font,
  as it does Liberation Serif.
- Kept games, against a plain record, on random moves, Undos, Redos, changes of market and reloads.
  Also with two tabs, full storage, altered text, the list's marks, and a game of 1,100 moves.
- Which market each of three tabs is in, against a plain record, through random choices, links, deletions,
  reloads and new tabs.
- The market in words and the announcements, which are read back into tiles and compared with the
  position on random rambles. In The Last Tide, the words are also compared with the canvas. No real
  screen reader has been tried.
- A script watches the live regions while it presses keys at random, each twice, in play and in the workshop.
  Every answer has to be put in one just once. So does each refusal of a click, a weight, a name or a link.
- The letter and number keys of eleven keyboards. A test's browser only has a US one, so these key
  events are made by the test. A script also plays the built site with Russian, French, Greek and
  Hebrew keys.
- That moves and refusals play notes with the sound on, and none with it off. Nothing checks what the
  notes sound like.
- Your markets' pars, against a plain search, on random edits of fifteen of the twenty. Also that a copy
  of each of the twenty has its original's par.
- Random edits against a plain record, that a layout is the same whatever order it's built in, and that
  each edit's announcement names the tiles that it changed.
- The workshop's page, by mouse, by keys alone and by touch at 360x640. Also renaming, deleting, two tabs,
  full and damaged storage, and links, with one cut off or changed at each of its letters.
- Choosing the crab's weight in each of those three ways, and that the scales, hints, bests and kept games
  go by it. Also that a market, a best, a game and a link that were taken from the page before there were
  weights open as they did.
- A script crashes Chromium's GPU process, six times over, in play and in the workshop. Every canvas has to
  come back with just the pixels that it had.
- A script gives the built site a link of a megabyte, a tangle of ten things and a list of 1,001 markets.
  The tangle takes about six seconds to give up on, and the page answers meanwhile.

## The code

| In site/src | |
|-|-|
| rules/ | The game, with no page in it. Start at market.stet. rulebook.stet has the words for its claims, levels.stet has the markets, as text charts, and kept.stet turns a game into text and back |
| rules/, for the workshop | plan.stet and layout.stet have a market as it's built, and bylaws.stet the words for their claims. edits.stet changes one, check.stet finds its par, and design.stet turns it into text and back |
| workshop/ | The workshop's screen. bench.stet says what a press means, drafting.stet has the state, and remarks.stet the words |
| game.stet, timeline.stet, venue.stet | The state of play, Undo and Redo, and the market that it's in |
| navigation.stet, verdicts.stet, sharing.stet | Which screen shows, the checks that run meanwhile, and links |
| saved.stet, shelf.stet, locker.stet | What's kept between visits, your own markets, and the storage under both |
| controls.stet, commands.stet, presses.stet | What a press or a key means, and whether a press was meant |
| motion.stet, camera.stet, art/ | Where things are partway through a move, and how they're painted |
| app.stet, picture.stet, board.stet, panel.stet, results.stet, own_markets.stet, help.stet | The views |
| words.stet, narration.stet, message.stet | What the page says, what it tells a screen reader, and how a repeat is heard |
| sound.stet, speaker.stet | Its noises |

It uses Stet's look, icons, dialogs, tooltips, shortcuts and undo. It leaves out toasts, since a refusal
or a hint belongs to one position: it has to stay until the crab moves, and go as soon as it does. It
leaves out data_table, since "Your markets" is a list of cards with no columns to sort. It leaves out
`storage.records`, so that a market is kept in the same store as its bests and games, and is deleted
with them. It leaves out gestures, which pans and zooms by the fingers on one element, since here nothing
zooms, and a second finger counts wherever it lands.
