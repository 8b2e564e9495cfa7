import site
import widgets/shortcuts { Command }
import widgets/toasts
import widgets/tooltips
import ./state
import ./views/board { Board }
import ./views/masthead { Masthead }

const config = site.Config { base: "./" }

type Shortcut = undo | redo

const commands = [
  Command { id: Shortcut.undo, label: "Undo", keys: "mod+z" },
  Command { id: Shortcut.redo, label: "Redo", keys: "mod+shift+z" },
]

view Page() {
  var listener = shortcuts.Listener()

  <div
    on.keydown={
      shortcut = @listener.press(event, commands) else return
      match shortcut {
        :undo => state.undo_change()
        :redo => state.redo_change()
      }
    }
  >
    <Masthead/>
    <main><div class="screen"><Board/></div></main>
    <toasts.ToastList/>
    <tooltips.Tooltips/>
  </div>
}
