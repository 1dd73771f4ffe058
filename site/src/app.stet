import ./board { Board }
import ./rules/levels

view Page() {
  <main class="game">
    <Board market={levels.all[0].start()}/>
  </main>
}
