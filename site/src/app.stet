// The Passing Magnet: slide a magnet over compass needles, and leave them as they're pictured.
import icons { Icon }
import widgets/toasts
import ./awards
import ./chimes
import ./controls { Controls }
import ./double_press { Shield }
import ./frame_clock  // Nothing calls it, but its task starts with the page.
import ./gallery { Gallery }
import ./goal { Goal }
import ./help { Help }
import ./keys
import ./navigation
import ./session
import ./sharing { ShareLink }
import ./status { SlideList, Status }
import ./tabletop { Tabletop }
import ./today

var shows_gallery = false
var shows_help = false

fn show_gallery() {
  today.catch_up()
  @shows_gallery = true
}

view Page() {
  <div class="page dark" on.keydown={keys.press(event)}>
    <Masthead/>
    <main>
      <section class="goal" aria-label="Goal"><Goal/></section>
      <div class="stage"><Tabletop/></div>
      <section class="play stack" aria-label="Your slides" tabindex="-1">
        <Status/>
        <Controls/>
        <ShareLink/>
        <SlideList/>
      </section>
    </main>
    if @shows_gallery { <Gallery on.close={@shows_gallery = false}/> }
    if @shows_help { <Help on.close={@shows_help = false}/> }
    <Shield/>
    <toasts.ToastList/>
  </div>
}

view Masthead() {
  <header>
    <h1>"The Passing Magnet"</h1>
    <Tool
      label="Today"
      aria-description={if awards.is_today_won { none } else { "Not won yet" }}
      on.click={navigation.open_today()}
    >
      <Icon name={icons.calendar}/>
      if not awards.is_today_won { <i class="mark"></i> }
    </Tool>
    <Tool label="Puzzles" on.click={show_gallery()}><Icon name={icons.layout_grid}/></Tool>
    <Tool
      label="Free play"
      disabled={session.source is :free(_)}
      on.click={navigation.open(:free(session.board.layout))}
    >
      <Icon name={icons.sparkles}/>
    </Tool>
    <Tool label="How to play" on.click={@shows_help = true}>
      <Icon name={icons.circle_question_mark}/>
    </Tool>
    <Tool label="Sound" aria-pressed={chimes.is_on} on.click={chimes.toggle()}>
      <Icon name={if chimes.is_on { icons.volume_2 } else { icons.volume_x }}/>
    </Tool>
  </header>
}

// A button in the masthead. A phone has room only for its icon.
view Tool(label: Str, children: view(), ...button) {
  <button class="ghost tool" aria-label={label} ...>children()<span>{label}</span></button>
}
