// Shows the investigation that's open, or else the start page.
import widgets/dialog
import widgets/toasts
import widgets/tooltips
import ./desk
import ./views/start { Start }
import ./views/workspace { Workspace }

view Page() {
  var is_on_start_page = false

  if not @is_on_start_page and desk.current is some(investigation) {
    <Workspace
      key={investigation.id}
      investigation={investigation}
      on.leave={@is_on_start_page = true}
    />
  } else {
    <Start on.open={@is_on_start_page = false}/>
  }
  <dialog.ConfirmDialog/>
  <toasts.ToastList/>
  <tooltips.Tooltips/>
}
