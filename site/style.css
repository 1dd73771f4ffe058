@import "stet/look";

@palette { color: #d9431f; gray: warm }

:root {
  --paper: #fbf4e4;
  --ink: #1b2b33;
  --faint-ink: #5b6468;
  --rule: #e2d3b2;
  --harbor: #16303a;
  --shade: #2f6488;
  --brass: #b98a22;
  --shell: #c93c18;
  --radius: 10px;
  --font-heading: "Iowan Old Style", "Palatino Linotype", Palatino, Georgia, serif;
}

body { background: var(--harbor) }

.game {
  display: grid;
  grid-template:
    "stage masthead" auto
    "stage briefing" auto
    "stage panel" 1fr / minmax(0, 1fr) 22rem;
  height: 100dvh;
  background: var(--paper);
  color: var(--ink);
  outline: none;
}

.game kbd {
  padding: 0 0.3em;
  font-size: 0.7rem;
}

/* The market */

.stage {
  grid-area: stage;
  position: relative;
  min-height: 0;
  overflow: hidden;
  background: var(--harbor);
}

.board,
.board canvas {
  position: absolute;
  inset: 0;
  width: 100%;
  height: 100%;
}

#scene { touch-action: none }
#scene.aiming { cursor: pointer }

.notice {
  position: absolute;
  inset: auto 0.5rem 0.6rem;
  width: fit-content;
  margin: 0 auto;
  padding: 0.4rem 1rem;
  border-radius: 1.2rem;
  background: #10222ae6;
  color: #fff8e6;
  text-align: center;
  pointer-events: none;
}

.notice:empty { opacity: 0 }

.checking { display: grid; place-items: center; color: #fff8e6 }

/* The title, under the edge of an awning */

.masthead {
  grid-area: masthead;
  display: flex;
  align-items: center;
  padding: 2.4rem 0.75rem 0.75rem 1.25rem;
  background:
    radial-gradient(circle at 1rem 0, var(--shell) 0.97rem, transparent 1rem) 0 0.7rem / 4rem 1rem repeat-x,
    radial-gradient(circle at 3rem 0, #f0dfba 0.97rem, transparent 1rem) 0 0.7rem / 4rem 1rem repeat-x,
    linear-gradient(90deg, var(--shell) 50%, #f0dfba 50%) 0 0 / 4rem 0.72rem repeat-x;
}

.masthead button { color: var(--ink) }
.masthead button svg { width: 1.2rem; height: 1.2rem }

.masthead h1 {
  flex: 1;
  margin: 0;
  color: var(--shell);
  font-size: 2rem;
  font-style: italic;
  line-height: 1;
}

.masthead h1 span {
  display: block;
  margin-top: 0.3rem;
  color: var(--ink);
  font-size: 0.72rem;
  font-style: normal;
  letter-spacing: 0.12em;
  text-transform: uppercase;
  white-space: nowrap;
}

/* The level */

.briefing {
  grid-area: briefing;
  display: grid;
  gap: 0.6rem;
  margin: 0 1.25rem;
  padding: 1rem 0;
  border-block: 1px solid var(--rule);
}

.briefing h2 {
  display: flex;
  gap: 0.6rem;
  align-items: center;
  margin: 0;
  font-size: 1.35rem;
}

.briefing h2 svg { flex: none }
.briefing .title { min-width: 0; overflow-wrap: anywhere }

.level-number {
  flex: none;
  width: 1.9rem;
  border-radius: 50%;
  background: var(--ink);
  color: var(--paper);
  font: bold 0.9rem / 1.9rem var(--font-sans);
  text-align: center;
}

.note {
  min-height: 3lh;
  margin: 0;
  font-size: 0.92rem;
}

.briefing .alert {
  grid-column: 1 / -1;
  margin: 0;
  padding: 0.3rem 0.6rem;
  font-size: 0.8rem;
}

.tally {
  order: 1;
  display: flex;
  gap: 2rem;
  margin: 0;
}

.tally dt {
  color: var(--faint-ink);
  font-size: 0.7rem;
  letter-spacing: 0.08em;
  text-transform: uppercase;
}

.tally dd {
  margin: 0;
  font-size: 1.6rem;
  font-weight: bold;
  line-height: 1.1;
}

.tally .over dd { color: var(--shell) }

/* The controls */

.panel {
  grid-area: panel;
  display: flex;
  flex-direction: column;
  gap: 0.6rem;
  min-height: 0;
  padding: 1rem 1.25rem;
  overflow-y: auto;
}

.scales {
  --tilt: 0;
  position: relative;
  display: grid;
  grid-template-columns: 1fr 1fr;
  gap: 0 2rem;
  padding-top: 0.6rem;
  text-align: center;
}

.scales.heavier { --tilt: 1 }
.scales.lighter { --tilt: -1 }
.scales p { margin: 0 }

.scales::before {
  content: "";
  position: absolute;
  inset: 0.5rem calc(50% - 0.9rem) 2rem;
  background: var(--brass);
  clip-path: polygon(44% 0, 56% 0, 60% 88%, 100% 100%, 0 100%, 40% 88%);
}

.beam {
  grid-column: 1 / -1;
  height: 5px;
  margin: 0 21%;
  border-radius: 3px;
  background: var(--brass);
  rotate: calc(var(--tilt) * 6deg);
  transition: rotate 0.5s;
}

.pan {
  height: 4.6rem;
  translate: 0 calc(var(--tilt) * var(--side) * 0.55rem);
  transition: translate 0.5s;
}

.pan.own { --side: -1; color: var(--shell) }
.pan.load { --side: 1 }

.pan b {
  display: block;
  width: 5.6rem;
  margin: 0 auto;
  padding-top: 0.8rem;
  border-bottom: 6px solid var(--brass);
  border-radius: 0 0 1.2rem 1.2rem;
  background: linear-gradient(var(--brass) 0 0) top / 2px 0.8rem no-repeat;
  font-size: 1.2rem;
}

.pan small {
  display: -webkit-box;
  -webkit-box-orient: vertical;
  -webkit-line-clamp: 2;
  overflow: hidden;
  color: var(--faint-ink);
  font-size: 0.75rem;
  line-height: 1.15;
}

.scales .scales-caption {
  grid-column: 1 / -1;
  margin-top: 0.5rem;
  font-weight: 600;
}

.moves {
  display: grid;
  grid-template-columns: repeat(4, 1fr);
  gap: 0.4rem;
}

.moves button {
  flex-direction: column;
  gap: 0.15rem;
  height: 3.6rem;
  padding: 0;
  background: #fffdf6;
  box-shadow: 0 0 0 1px var(--rule), 0 2px 0 1px var(--rule);
  color: var(--shade);
}

.moves button:enabled:hover { background: #fdeab4 }
.moves .twist { color: var(--shell) }
.moves svg { width: 1.4rem; height: 1.4rem }
.moves small { color: var(--ink); font-size: 0.75rem }

.hooks {
  display: flex;
  flex-wrap: wrap;
  gap: 0.4rem;
}

.hooks button {
  flex: 1 0 auto;
  gap: 0.3rem;
  padding-inline: 0.4rem;
  font-size: 0.8rem;
  background: #fdeab4;
}

.legend {
  display: grid;
  gap: 0.3rem;
  margin: auto 0 0;
  padding: 0 0 0.75rem;
  border-bottom: 1px solid var(--rule);
  color: var(--faint-ink);
  font-size: 0.8rem;
}

.legend li {
  display: flex;
  gap: 0.6rem;
  align-items: center;
  margin: 0;
}

.legend i {
  display: grid;
  place-items: center;
  width: 1.3rem;
  height: 1.3rem;
  border-radius: 50%;
  background: #fffdf5;
  box-shadow: 0 1px 2px #10222a88;
}

.legend svg { stroke-width: 3 }
.legend .cover { border-radius: 3px; background: repeating-linear-gradient(90deg, #7fa9bd 0 20%, #5f91ad 0 40%) }
.legend .roof { background: repeating-conic-gradient(#7a63c4 0 45deg, #ece6fb 0 90deg) }
.legend .stop { color: var(--shade) }
.legend .turn { color: var(--shell) }
.legend .join { background: #ffd45e; color: var(--ink) }

.tools {
  display: flex;
  justify-content: space-between;
  margin: 0 -0.5rem;
}

@media (max-height: 48rem) {
  .legend { display: none }
  .tools { margin-top: auto }
}

.tools button { gap: 0.3rem; padding-inline: 0.5rem }

/* Pearls, the card after an escape, and the list of markets */

.pearls {
  display: inline-flex;
  gap: 0.25em;
}

.pearls i {
  width: 1em;
  height: 1em;
  border-radius: 50%;
  background: #1b2b3314;
  box-shadow: inset 0 0.06em 0.12em #1b2b3333;
}

.pearls .won {
  background: radial-gradient(circle at 33% 28%, #fff 12%, #f3dcec 42%, #a793c9);
  box-shadow: 0 0 0 1px #6f5a99, 0 0.1em 0.16em #1b2b3355;
}

.escape {
  position: absolute;
  inset: 18% 1rem auto;
  display: grid;
  gap: 0.6rem;
  justify-items: center;
  max-width: 22rem;
  margin: 0 auto;
  padding: 1.5rem;
  border-radius: 18px;
  background: var(--paper);
  box-shadow: 0 0.8rem 2.5rem #08181f99;
  text-align: center;
  animation: surface 0.35s 0.6s backwards;
}

.escape.arriving { pointer-events: none }
.escape .pearls { font-size: 2.2rem }
.escape h2 { margin: 0; font-size: 1.6rem }
.escape p { margin: 0 0 0.4rem }

@keyframes surface {
  from { opacity: 0; translate: 0 1rem }
}

.game dialog {
  width: min(44rem, 100vw - 1.5rem);
  max-width: none;
  background: var(--paper);
  color: var(--ink);
}

.dialog-top {
  display: flex;
  gap: 0.75rem;
  align-items: center;
}

.dialog-top h2 { flex: 1; margin: 0; font-size: 1.5rem }
.dialog-top p { margin: 0; color: var(--faint-ink) }

.game dialog h3 {
  margin: 1rem 0 0.4rem;
  color: var(--shell);
  font-size: 0.75rem;
  letter-spacing: 0.1em;
  text-transform: uppercase;
}

.chapter {
  display: grid;
  grid-template-columns: repeat(auto-fill, minmax(7rem, 1fr));
  gap: 0.45rem;
  margin: 0;
}

.chapter button {
  position: relative;
  display: grid;
  gap: 0.2rem;
  justify-items: center;
  padding: 0.55rem 0.25rem 0.7rem;
  border: 1px solid var(--rule);
  border-radius: var(--radius);
  background: #fffdf6;
  font-size: 0.8rem;
  text-align: center;
}

.chapter b { font-size: 1.1rem }
.chapter button:hover { background: #fdeab4 }
.chapter [aria-current="true"] { border-color: var(--shell) }

.under-way {
  position: absolute;
  inset: -0.35rem 0.3rem auto auto;
  padding: 0 0.4rem;
  border-radius: 0.6rem;
  background: var(--shade);
  color: #fffdf6;
  font-size: 0.65rem;
  line-height: 1rem;
}

.help {
  display: grid;
  grid-template-columns: repeat(auto-fit, minmax(16rem, 1fr));
  gap: 0 2rem;
  margin: 0;
}

.help p { margin: 0 }

/* The way to the workshop stays in view, however far the list is scrolled. */
.game .level-list { padding-top: 0; scroll-padding-top: 7rem }
.level-list .dialog-top { position: sticky; top: 0; z-index: 1; flex-wrap: wrap; row-gap: 0.25rem; padding-block: 1rem 0.4rem; background: var(--paper) }
.to-workshop { background: #fdeab4 }

@media (max-width: 36rem) {
  .to-workshop { order: 1; flex: 1 0 100% }
}

.own-markets { display: grid; gap: 0.45rem; margin: 0; padding: 0; list-style: none; outline: none }

.own-markets li {
  position: relative;
  display: flex;
  flex-wrap: wrap;
  gap: 0.3rem 0.75rem;
  align-items: center;
  margin: 0;
  padding: 0.5rem 0.6rem;
  border: 1px solid var(--rule);
  border-radius: var(--radius);
  background: #fffdf6;
}

.own-markets [aria-current="true"] { border-color: var(--shell) }

/* The padding leaves room for a won pearl's rim and shadow, which lie outside its box. */
.own-markets .about { flex: 1 1 12rem; min-width: 0; margin: -0.2rem; padding: 0.2rem; overflow: hidden }
.own-markets .name { font-weight: 600; overflow-wrap: anywhere }
.own-markets .about p { display: flex; gap: 0.5rem; align-items: center; margin: 0; color: var(--faint-ink); font-size: 0.8rem }
.own-markets li > .alert { margin: 0; padding: 0.3rem 0.6rem; font-size: 0.8rem }
.own-markets .row ~ .alert { flex: 1 0 100% }
.own-markets .row { --gap: 0.15rem }
.own-markets .row button, .own-markets li > button { padding-inline: 0.5rem; font-size: 0.8rem }

.game dialog.question { width: min(26rem, 100vw - 1.5rem) }
.question h2 { margin: 0 0 0.75rem; font-size: 1.5rem }
.question .outcome { min-height: 1lh; margin: 0.75rem 0; font-weight: 600 }
.sides { display: grid; grid-template-columns: 1fr 1fr; gap: 0.25rem 0.75rem }
.sides small { grid-column: 1 / -1; color: var(--faint-ink) }

/* The workshop */

#draft { touch-action: none; cursor: crosshair; outline-offset: -3px }

.drawing-board { grid-template-columns: auto 1fr auto; gap: 0.45rem; align-items: center; padding-block: 0.6rem }
.drawing-board :is(h2, input) { grid-column: 1 / -1 }
.drawing-board input { min-width: 0; background: #fffdf6; font-weight: 600 }

/* Two lines of it are no taller than the weight beside it, so the market doesn't jump about. */
.finding { grid-column: 1 / 3; margin: 0; color: var(--faint-ink); font-weight: 600; line-height: 1.1 }
.finding.has-par { color: #1c6b3c }

.weight { display: flex; align-items: center }
.weight button { width: 2.25rem; height: 2.25rem; min-height: 0; border: 1px solid var(--rule); background: #fffdf6; touch-action: manipulation }
.weight p { display: grid; width: 3.5rem; margin: 0; line-height: 1.1; text-align: center; white-space: nowrap }
.weight small { color: var(--faint-ink); font-size: 0.62rem; letter-spacing: 0.08em; text-transform: uppercase }

.pieces {
  display: grid;
  grid-template-columns: repeat(5, 1fr);
  gap: 0.3rem;
}

.pieces button {
  position: relative;
  display: grid;
  justify-items: center;
  min-width: 0;
  padding: 0.2rem 0;
  border: 1px solid var(--rule);
  border-radius: var(--radius);
  background: #fffdf6;
  font-size: 0.75rem;
  line-height: 1.2;
}

.pieces button:hover { background: #fdeab4 }
.pieces [aria-pressed="true"] { border-color: var(--shell); background: #fdeab4; box-shadow: inset 0 0 0 1px var(--shell) }
.pieces canvas { width: 2.2rem; height: 2.2rem }
.pieces kbd { position: absolute; inset: 0.1rem 0 auto auto; border: none; background: none; box-shadow: none }

.advice { min-height: 2lh; margin: 0; font-weight: 600 }
.keys { margin: auto 0 0; color: var(--faint-ink); font-size: 0.8rem }

/* On a phone, the market goes between the level's title and the controls. */

@media (max-width: 56rem) and (orientation: portrait) {
  .game {
    grid-template:
      "masthead" auto
      "briefing" auto
      "stage" minmax(17rem, 1fr)
      "panel" auto / minmax(0, 1fr);
    min-height: min-content;
  }
}

/* Whichever way it's held, a phone gets a tighter title and controls. */

@media (max-width: 56rem) and (orientation: portrait), (max-height: 30rem) {
  .masthead { padding: 1.1rem 0.4rem 0.3rem 0.75rem; background-position-y: 0, 0, -1rem; }
  .masthead h1 { font-size: 1.35rem }
  .masthead h1 span { display: inline; font-size: 0.58rem; letter-spacing: 0.06em }

  .briefing {
    grid-template-columns: 1fr auto;
    gap: 0.25rem 0.5rem;
    margin: 0 0.75rem;
    padding: 0.4rem 0;
    border-bottom: none;
  }

  .briefing h2 { gap: 0.4rem; font-size: 1.05rem; line-height: 1.1 }
  .note { grid-column: 1 / -1; min-height: 2lh; font-size: 0.8rem; line-height: 1.3 }
  .tally { order: 0; gap: 0.7rem; text-align: center }
  .tally dt { font-size: 0.58rem; letter-spacing: 0.02em }
  .tally dd { font-size: 1.1rem }
  .notice { font-size: 0.8rem }

  .panel { gap: 0.4rem; padding: 0.5rem 0.75rem 0.25rem }
  .moves button { height: 3rem }

  /* The row keeps its height when it's empty, so that the market doesn't jump about. */
  .hooks { flex-wrap: nowrap; height: 2.5rem; overflow-x: auto }
  .hooks button { flex: 1 0 6.5rem; height: 100%; min-height: 0; padding-block: 0; line-height: 1.1; white-space: normal }
  .hooks svg { display: none }
  .legend { display: none }
  .tools { margin-top: 0 }

  .drawing-board { grid-template-columns: auto 1fr auto }
  .drawing-board h2 { grid-column: 1 }
  .drawing-board input { grid-column: 2 / -1 }
  .pieces { grid-template-columns: repeat(7, 1fr); gap: 0.2rem }
  .pieces button { padding: 0.1rem 0; border-radius: 6px; font-size: 0.62rem }
  .pieces canvas { width: 1.9rem; height: 1.9rem }
  .pieces kbd, .keys { display: none }
  .advice { min-height: 0; font-size: 0.72rem; line-height: 1.2 }
}

/* Where height is short, the scales are just their two figures and the verdict. */

@media (max-width: 56rem) and (orientation: portrait), (max-height: 36rem) {
  .scales { grid-template-columns: auto auto 1fr; gap: 0.5rem; align-items: center; padding: 0 }
  .scales::before, .beam { display: none }
  .pan { height: auto; translate: none }
  .pan b { width: 3.8rem; padding: 0; border-bottom-width: 3px; border-radius: 0 0 0.6rem 0.6rem; background: none; font-size: 0.95rem }
  .pan small { display: block; width: 3.8rem; overflow: hidden; text-overflow: ellipsis; white-space: nowrap }
  .scales .scales-caption { grid-column: auto; margin: 0; font-size: 0.8rem; line-height: 1.2; text-align: right }
}

/* On a phone on its side, the controls go beside the market, which stays in view if they ever
   need scrolling. */

@media (max-height: 30rem) and (orientation: landscape) {
  .game { grid-template-columns: minmax(0, 1fr) 22rem; height: auto; min-height: 100dvh }
  .stage { position: sticky; top: 0; height: 100dvh }
  .briefing { padding-bottom: 0 }
  .panel { gap: 0.3rem; padding-block: 0.3rem 0 }
}

@media (hover: none) and (pointer: coarse) {
  .panel kbd { display: none }
}
