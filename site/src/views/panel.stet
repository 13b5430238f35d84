import icons { Icon }
import widgets/dialog

// A dialog with a title, and a button that closes it. `tools` go beside that button.
pub view Panel(title: Str, tools: view(), children: view(), on.close, ...dialog) {
  <dialog.Dialog aria-label={title} on.close={on.close()} ...>
    <div class="panel">
      <header>
        <h2>{title}</h2>
        tools()
        <button class="ghost icon" aria-label="Close" autofocus on.click={on.close()}>
          <Icon name={icons.x}/>
        </button>
      </header>
      children()
    </div>
  </dialog.Dialog>
}
