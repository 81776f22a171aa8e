import ./game
import ./views/board { Board }

view Page() {
  <main class="flow narrow dark">
    <h1>"Nothing Here but Signs"</h1>
    <Board/>
    <div class="row">
      <button disabled={game.verdict != :unfinished} on.click={game.play(:wait)}>"Wait"</button>
      <button disabled={game.history.turns.is_empty()} on.click={game.undo()}>"Undo"</button>
    </div>
  </main>
}
