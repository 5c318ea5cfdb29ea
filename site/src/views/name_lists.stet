// The side panel's lists of names, which are cut short until they're opened.
import ../state/explorer
import ../state/headcount
import ../state/listings { Listing }
import ./wording { Apart, InSentence }

const most_names = 12

// Someone's name, with a mark if they've left by the date shown.
pub fn marked(person: Size) -> Text {
  name = explorer.ball.people[person].name
  if headcount.census.has_left(person) { "{name} (left)" } else { name }
}

fn names_of(which: [Size]) -> List<Text> { explorer.ball.roll_call(which).map(it => marked(it)) }

// The buttons that open and close a list share an id, so that the focus passes between them.
fn set_open(listing: Listing, is_open: Bool) {
  if is_open { listings.open(listing) } else { listings.close([listing]) }
  Window.focus("names-{listing.name}")
}

// The names, as part of a sentence. Those that are cut have to be inside an `Expandable`.
pub view Names(listing: Listing, which: [Size]) {
  if which.size <= most_names {
    <InSentence names={which.map(it => marked(it))}/>
  } else {
    names = names_of(which)
    shown = names[..most_names - 1]

    <Apart pieces={shown} between=", "/>" and "
    <button
      id="names-{listing.name}"
      class="link"
      aria-expanded="false"
      on.click={set_open(listing, true)}
    >
      "{names.size - shown.size} others"
    </button>
  }
}

// Draws the sentence that has the `Names`, or the whole list in its place.
pub view Expandable(listing: Listing, which: [Size], title: Str, children: view()) {
  if which.size <= most_names or not listings.opened.has(listing) {
    children()
  } else {
    <div class="whole">
      <b>{title}</b>
      <button
        id="names-{listing.name}"
        class="link"
        aria-expanded="true"
        on.click={set_open(listing, false)}
      >
        "Show fewer"
      </button>
      <ol aria-label={title} aria-live="off" tabindex="0">
        for name in names_of(which) { <li>{name}</li> }
      </ol>
    </div>
  }
}

// Follows a list that names only those who are still singing.
pub view MoreLeft(count: Int) {
  if count > 0 {
    <p class="muted">{count.with_noun("more has left.", "more have left.")}</p>
  }
}
