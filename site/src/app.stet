// The Passing Magnet: slide a magnet over compass needles, and leave them as they're pictured.
import ./controls { Controls }
import ./goal { Goal }
import ./status { SlideList, Status }
import ./tabletop { Tabletop }

view Page() {
  <div class="page dark">
    <header>
      <h1>"The Passing Magnet"</h1>
    </header>
    <main>
      <section class="goal" aria-label="Goal"><Goal/></section>
      <section class="stage" aria-label="Table"><Tabletop/></section>
      <section class="play stack" aria-label="Your slides" tabindex="-1">
        <Status/>
        <Controls/>
        <SlideList/>
      </section>
    </main>
  </div>
}
