// Which of the side panel's lists of names are open. That's kept apart from their views, since a
// change of date or an edit can take a list away for a moment.

// The first two follow a lift, and the rest are in a profile.
pub type Listing = melted | saved | inviters | invited | at_stake

pub var opened = List<Listing>()

pub fn open(listing: Listing) { @opened.push(listing) }

pub fn close(listings: [Listing]) { @opened.retain(it => not listings.has(it)) }
