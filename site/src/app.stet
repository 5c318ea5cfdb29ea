import ./state/handling
import ./state/record
import ./state/selection
import ./views/sidebar { Sidebar }
import ./views/theater { Theater }

view Page() {
  <main
    class="dark"
    on.keydown.escape={
      handling.let_go()
      selection.clear()
    }
  >
    <header class="masthead">
      <h1>"The Word of Mouth Snowball"</h1>
      <p>
        "Who brought whom to " <b>{record.choir.title}</b> ", and who would be missed the most?"
      </p>
    </header>
    <div class="explorer">
      <Theater/>
      <Sidebar/>
    </div>
  </main>
}
