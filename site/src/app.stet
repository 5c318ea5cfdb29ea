import widgets/toasts
import widgets/tooltips
import ./state/handling
import ./state/record
import ./state/selection
import ./views/ledger { Ledger }
import ./views/sidebar { Sidebar }
import ./views/theater { Theater }

view Page() {
  <main
    class="dark"
    on.keydown.escape={
      handling.let_go()
      selection.clear()
    }
  >
    <header class="masthead">
      <h1>"The Word of Mouth Snowball"</h1>
      <p>
        "Who brought whom to " <b>{record.choir.title}</b> ", and who would be missed the most?"
      </p>
      <a class="button" href="#record">"Edit the record"</a>
    </header>
    if record.is_unreadable {
      <p class="alert warning" role="alert">
        "The saved record couldn't be read, so this is the sample."
      </p>
    }
    <div class="explorer">
      <Theater/>
      <Sidebar/>
    </div>
    <Ledger/>
    <toasts.ToastList/>
    <tooltips.Tooltips/>
  </main>
}
