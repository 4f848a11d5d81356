// A dialog with a title and a button that closes it.
import icons { Icon }
import widgets/dialog
import ./double_press

pub view Panel(title: Str, children: view(), on.close) {
  <dialog.Dialog
    class="panel"
    aria-label={title}
    on.close={on.close()}
    on.pointerup={double_press.shield(event)}
  >
    <header>
      <h2>{title}</h2>
      <button class="ghost icon" aria-label="Close" on.click={on.close()}>
        <Icon name={icons.x}/>
      </button>
    </header>
    children()
  </dialog.Dialog>
}
