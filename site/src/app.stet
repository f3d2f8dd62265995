// A grocer's closing form. This file has the frame round its screens.
import icons { Icon }
import widgets/dialog
import widgets/toasts
import widgets/tooltips
import ./day
import ./views/count_screen { CountScreen }

view Page() {
  <div class="app">
    <header class="masthead">
      <h1><Icon name={icons.coins}/> "Cash-Up"</h1>
      <Tools/>
    </header>
    if day.sheet.is_example { <ExampleNotice/> }
    <main><CountScreen/></main>
    <dialog.ConfirmDialog/>
    <toasts.ToastList/>
    <tooltips.Tooltips/>
  </div>
}

view Tools() {
  <div class="tools dark">
    <button
      class="ghost icon"
      aria-label="Undo"
      data-tip="Undo"
      disabled={not day.can_undo}
      on.click={day.undo_change()}
    >
      <Icon name={icons.undo_2}/>
    </button>
    <button
      class="ghost icon"
      aria-label="Redo"
      data-tip="Redo"
      disabled={not day.can_redo}
      on.click={day.redo_change()}
    >
      <Icon name={icons.redo_2}/>
    </button>
  </div>
}

view ExampleNotice() {
  <aside class="example-notice">
    <p>
      <strong>"This is an example day. "</strong>
      "It has a few mistakes in it for the form to find."
    </p>
    <button class="small" on.click={day.start_blank()}>"Start my own cash-up"</button>
  </aside>
}
