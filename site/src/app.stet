// Ending the Runaround: follows would-be volunteers through a city's referrals.
import icons { Icon }
import widgets/dialog
import widgets/shortcuts
import widgets/tabs
import widgets/toasts
import widgets/tooltips
import ./forms/applicant_form { ApplicantForm }
import ./forms/organization_form { OrganizationForm }
import ./state/changes
import ./state/editing
import ./state/explorer { Screen }
import ./views/applicants { Applicants }
import ./views/explore { Explore }
import ./views/organizations { Organizations }
import ./views/second_press { Cover }
import ./views/storage_warnings { UnreadableWarning, UnstoredWarning }
import ./views/toolbar { Toolbar }

type Command = undo | redo

const commands = [
  shortcuts.Command { id: Command.undo, label: "Undo", keys: "mod+z" },
  shortcuts.Command { id: Command.redo, label: "Redo", keys: "mod+shift+z" },
]

view Page() {
  var listener = shortcuts.Listener()

  fn press(key: KeyEvent) {
    command = @listener.press(key, commands) else return
    match command {
      :undo => changes.undo()
      :redo => changes.redo()
    }
  }

  <div class="app" on.keydown={press(event)}>
    <header class="bar">
      <span class="title"><Icon name={icons.route}/>"Ending the Runaround"</span>
      <tabs.Tabs
        id="screen"
        class="screens"
        aria-label="Screens"
        items={Screen.all}
        selected={explorer.screen}
        on.select={explorer.show_screen(value)}
      >
        view label(screen) { {screen.label} }
      </tabs.Tabs>
      <Toolbar/>
    </header>
    <main>
      if editing.form is none { <UnstoredWarning/> }
      <UnreadableWarning/>
      <tabs.Panel id="screen" class="screen">
        match explorer.screen {
          :explore => <Explore/>
          :organizations => <Organizations/>
          :applicants => <Applicants/>
        }
      </tabs.Panel>
    </main>
    match editing.form {
      some(:organization(draft)) => <OrganizationForm initial={draft}/>
      some(:applicant(draft)) => <ApplicantForm initial={draft}/>
      none => {}
    }
    <Cover/>
    <dialog.ConfirmDialog/>
    <tooltips.Tooltips/>
    <toasts.ToastList/>
  </div>
}
