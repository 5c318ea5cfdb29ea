// The dialogs that start a new choir, and rename one.
import icons { Icon }
import uploads
import widgets/dialog
import ../rules/roster { Roster }
import ../rules/sheet
import ../state/explorer
import ../state/record

const untitled = "Our choir"
const example = "Ann, 2026-01-06\nBo, 2026-01-20, Ann\nCy, 2026-02-03, Ann; Bo"

// Asks first, if there's a record of the visitor's own to lose. Returns whether it went ahead.
pub fn replace_record(choir: Roster) -> Bool {
  if not record.is_sample and not record.choir.members.is_empty() {
    detail = "To keep it, download it first. Undo can bring it back until you leave this page, "
      + "make {record.undo_steps} more changes or change the record in another tab."
    question = "Replace {record.choir.title}?"
    if not await dialog.confirm(question, detail: detail, accept: "Replace", is_destructive: true) {
      return false
    }
  }

  explorer.start_over(choir)
  Window.scroll_into_view("top")
  true
}

pub view NewChoirForm(on.close) {
  var title: Text = untitled
  var list = ""
  var problem = ""

  // A list that's been typed here is kept nowhere else.
  fn may_discard(detail: Str) -> Bool {
    @list.is_blank()
      or await dialog.confirm(
        "Discard this list?",
        detail: detail,
        accept: "Discard",
        decline: "Keep it",
        is_destructive: true,
      )
  }

  action leave() {
    skip if running

    if await may_discard("It hasn't been saved.") { await on.close() }
  }

  action open_file(file: File) {
    queue if running

    text = await Files.read_text(file)
    @problem = if text is none { "That file isn't text. Save it as CSV UTF-8." } else { "" }
    if text is some(rows) and await may_discard("The file would take its place.") { @list = rows }
  }

  action start() {
    skip if running

    var choir = Roster(title_from(@title))
    if not @list.is_blank() {
      choir = sheet.read(@list, choir.title) catch e {
        @problem = e.reason
        return
      }
    }

    if await replace_record(choir) { await on.close() }
  }

  <dialog.AlertDialog aria-label="Your own choir" on.close={leave()}>
    <form on.submit={start()}>
      <h2>"Your own choir"</h2>
      <label>"What it's called" <input autofocus value={edit @title}/></label>
      <uploads.DropZone class="stack" on.files={for file in value { open_file(file) }}>
        <label>
          "Its members"
          <textarea
            aria-label="Its members"
            spellcheck="false"
            placeholder={example}
            value={edit @list}
            on.input={@problem = ""}
          ></textarea>
          <small>
            "Give each a line with a name, a date and who invited them. Rows from a spreadsheet "
            "can be pasted. Or leave this blank, and add people one by one."
          </small>
          <small>
            "The founder is the earliest joiner with no invitation that carries credit, or the "
            "first listed if several share that day. An invitation from a later joiner, from "
            "oneself or from a name that isn't listed carries none. To mark a founder yourself, "
            "put yes in a fourth column: "
            <code>"Ann,2026-01-06,,yes"</code>
          </small>
          <small>
            "If someone has left, put the date in the column headed Left, or in the fifth if there "
            "are no headings: "
            <code>"Bo,2026-01-20,Ann,,2026-03-10"</code>
          </small>
        </label>
        <uploads.FileButton
          accept=".csv,.tsv,.txt"
          multiple={false}
          on.files={for file in value { open_file(file) }}
        >
          <Icon name={icons.file_up}/>"Open a CSV file"
        </uploads.FileButton>
      </uploads.DropZone>
      <UnreadColumns list={@list}/>
      if not @problem.is_empty() { <p class="alert danger" role="alert">{@problem}</p> }
      <footer>
        <button type="button" on.click={leave()}>"Cancel"</button>
        <button class="primary">"Start"</button>
      </footer>
    </form>
  </dialog.AlertDialog>
}

view UnreadColumns(list: Str) {
  // A list that can't be read at all is reported when it's started.
  live unread = sheet.unread_columns(list) catch _ { List<sheet.Column>() }

  if @unread.is_empty() { return }

  names = @unread.map(it => {
    if it.heading.is_empty() { "column {it.number}" } else { "column {it.number} ({it.heading})" }
  })

  <p class="alert warning" role="status">
    <span>
      <b>"This leaves out {names.join(", ")}."</b>
      " Only Name, Joined, Invited by, Founder and Left are read, from one column each. "
      "Put semicolons between inviters."
    </span>
  </p>
}

pub view RenameForm(on.close) {
  var title = record.choir.title
  var original = record.choir.title

  // A title that wasn't touched here may have been changed in another tab.
  fn save() {
    wanted = title_from(@title)
    if wanted != @original { record.change((edit choir) => choir.title = wanted) }
    on.close()
  }

  <dialog.Dialog aria-label="Rename the choir" on.close={on.close()}>
    <form on.submit={save()}>
      <label>"What it's called" <input autofocus value={edit @title}/></label>
      <footer>
        <button type="button" on.click={on.close()}>"Cancel"</button>
        <button class="primary">"Save"</button>
      </footer>
    </form>
  </dialog.Dialog>
}

fn title_from(typed: Str) -> Text {
  if typed.is_blank() { untitled } else { typed.trim() }
}
