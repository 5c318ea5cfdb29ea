import widgets/dialog
import widgets/toasts
import widgets/tooltips
import ./state/handling
import ./state/record
import ./state/selection
import ./views/ledger { Ledger }
import ./views/sidebar { Sidebar }
import ./views/theater { Theater }

view Page() {
  <main
    class="dark"
    on.keydown.escape={
      handling.let_go()
      selection.clear()
    }
  >
    <Masthead/>
    if record.is_unreadable {
      <p class="alert warning" role="alert">
        "The saved record couldn't be read, so this is the sample."
      </p>
    }
    <div class="explorer">
      <Theater/>
      <Sidebar/>
    </div>
    <Ledger/>
    <dialog.ConfirmDialog/>
    <toasts.ToastList/>
    <tooltips.Tooltips/>
  </main>
}

view Masthead() {
  <header id="top" class="masthead">
    <h1>"The Word of Mouth Snowball"</h1>
    <p>
      "Who brought whom to " <b>{record.choir.title}</b> "? "
      if record.is_sample { <span class="badge">"Sample"</span> }
    </p>
    <div class="row">
      <a class="button ghost" href="#record">"Edit the record"</a>
      <button on.click={ledger.start_choir()}>"Use your own choir"</button>
    </div>
  </header>
}
