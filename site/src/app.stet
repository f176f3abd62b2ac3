// Ending the Runaround: follows would-be volunteers through a city's referrals.
import icons { Icon }
import widgets/shortcuts
import widgets/toasts
import widgets/tooltips
import ./state/records
import ./views/explore { Explore }
import ./views/toolbar { Toolbar }

type Command = undo | redo

const commands = [
  shortcuts.Command { id: Command.undo, label: "Undo", keys: "mod+z" },
  shortcuts.Command { id: Command.redo, label: "Redo", keys: "mod+shift+z" },
]

view Page() {
  var listener = shortcuts.Listener()

  fn press(key: KeyEvent) {
    command = @listener.press(key, commands) else return
    match command {
      :undo => records.step_back()
      :redo => records.step_forward()
    }
  }

  <div class="app" on.keydown={press(event)}>
    <header class="bar">
      <span class="title"><Icon name={icons.route}/>"Ending the Runaround"</span>
      <Toolbar/>
    </header>
    <main class="screen">
      if records.is_unreadable {
        <p class="alert warning" role="alert">
          "The city that was saved in this browser couldn't be read, so this is the sample."
        </p>
      }
      <Explore/>
    </main>
    <tooltips.Tooltips/>
    <toasts.ToastList/>
  </div>
}
