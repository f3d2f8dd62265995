// A grocer's closing form. This file has the frame round its screens.
import icons { Icon }
import widgets/dialog
import widgets/toasts
import ./views/count_screen { CountScreen }

view Page() {
  <div class="app">
    <header class="masthead">
      <h1><Icon name={icons.coins}/> "Cash-Up"</h1>
    </header>
    <main><CountScreen/></main>
    <dialog.ConfirmDialog/>
    <toasts.ToastList/>
  </div>
}
