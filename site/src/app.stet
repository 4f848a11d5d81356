// The Passing Magnet: slide a magnet over compass needles, and leave them as they're pictured.
import ./field { Picture }
import ./session
import ./tabletop { Tabletop }

view Page() {
  <div class="page dark">
    <header>
      <h1>"The Passing Magnet"</h1>
    </header>
    <main>
      <section class="goal" aria-label="Goal">
        if session.puzzle is some(puzzle) { <Picture puzzle={puzzle}/> }
      </section>
      <section class="stage" aria-label="Table"><Tabletop/></section>
    </main>
  </div>
}
