// A long run of buttons that the arrow keys move through, so that Tab needs to stop at only one.
import widgets/list_keys

pub view Rack(id: HtmlName, children: view(), ...div) {
  <div id={id} role="toolbar" on.keydown={follow_key(id, event)} ...>children()</div>
}

// If the rack has since got shorter, this goes to its last button.
pub fn focus(id: Str, index: Size) {
  await next_draw()
  Window.focus_match("#{id} button", min(index, Window.find("#{id} button", "").size - 1))
}

fn follow_key(id: Str, event: KeyEvent) {
  move = list_keys.move_for(event.key, :row) else list_keys.move_for(event.key, :column) else return
  buttons = Window.find("#{id} button", "")
  current = buttons.find_where(((_, has_focus)) => has_focus)
  next = list_keys.item_after(move, current, buttons.size, :stop, _ => true) else return
  event.prevent_default()
  Window.focus_match("#{id} button", next)
}
