// A dialog with a title and a button that closes it.
import icons { Icon }
import widgets/dialog

pub view Panel(title: Str, children: view(), on.close) {
  <dialog.Dialog aria-label={title} on.close={on.close()}>
    <div class="stack">
      <header>
        <h2>{title}</h2>
        <button class="ghost icon" aria-label="Close" on.click={on.close()}>
          <Icon name={icons.x}/>
        </button>
      </header>
      children()
    </div>
  </dialog.Dialog>
}
