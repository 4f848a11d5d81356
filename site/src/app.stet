// The Passing Magnet: slide a magnet over compass needles, and leave them as they're pictured.
import icons { Icon }
import widgets/toasts
import ./controls { Controls }
import ./gallery { Gallery }
import ./goal { Goal }
import ./session
import ./sharing { ShareLink }
import ./status { SlideList, Status }
import ./tabletop { Tabletop }

var shows_gallery = false

view Page() {
  <div class="page dark">
    <header>
      <h1>"The Passing Magnet"</h1>
      <button class="ghost" aria-label="Puzzles" on.click={@shows_gallery = true}>
        <Icon name={icons.layout_grid}/><span class="wide-only">"Puzzles"</span>
      </button>
      <button
        class="ghost"
        aria-label="Free play"
        disabled={session.source is :free(_)}
        on.click={session.open(:free(session.board.layout))}
      >
        <Icon name={icons.sparkles}/><span class="wide-only">"Free play"</span>
      </button>
    </header>
    <main>
      <section class="goal" aria-label="Goal"><Goal/></section>
      <div class="stage"><Tabletop/></div>
      <section class="play stack" aria-label="Your slides" tabindex="-1">
        <Status/>
        <ShareLink/>
        <Controls/>
        <SlideList/>
      </section>
    </main>
    if @shows_gallery { <Gallery on.close={@shows_gallery = false}/> }
    <toasts.ToastList/>
  </div>
}
