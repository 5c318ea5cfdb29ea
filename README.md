# The Word of Mouth Snowball

A web page that rolls a choir's record of invitations downhill as a growing snowball, and reveals whose absence would have cost the most followers. It's written in Stet, whose pages are experimental, and it has only been tried in Chromium.

    stet run --watch    # serves the page
    stet prove          # proves the rules
    stet test           # runs the tests, which need Node 22.15 or later, and Chromium
    stet release        # writes the site to site/dist

## Using it

It opens on an invented choir, where the member who invited the most people is far from the most missed.

- **Roll** gathers the members date by date. Each adds one layer, colored by their route back to a founder. The key shows up to twelve routes, and a line such as "8 more routes" opens the rest. The slider sets the date for every view.
- **Slice** cuts the ball open to show the invitations. Point at someone to ring those who'd melt without them, or pick them to read their story.
- **Brought in,** in a profile, says how far that person's word has spread: those whom they invited, everyone whom those people invited, and so on, each counted once.
- **Lift** someone by dragging them out of the ball, or with a Lift button. Their followers melt into a puddle, and anyone who's saved by another route takes that route's color. You can lift several people, and replay the roll without them. Lifting never changes the record.
- **Read every name** in a list of more than twelve by pressing its count, such as "6 others". That goes for who melts, who's saved by another route, and a profile's three lists. An open list is in order of joining, and follows the date, the lifts and any edit until "Show fewer" closes it. Someone else's profile starts closed, and so do the lists after a first lift.
- **Lumps** is what the ball settles into after a lift. Each lump holds the person at its top, and all who depend on them.
- **Count** chooses between Still singing and Everyone, once anyone has a leaving date.
- **Zoom** with the buttons, a pinch, or Ctrl and the wheel. A name is left out where there's no room for it.
- **A name in the picture** does what its owner's face does, when any part of it or its "+N" is pointed at, pressed or dragged. Where it lies over someone else's face, the face wins. A name that's left out takes no press, and one that's pointed at stays where it is.

**Use your own choir** starts a record from nothing, from pasted rows or from a CSV file. The table under the picture edits it and downloads it. It's kept only in your browser.

    Name,Joined,Invited by,Founder,Left
    Ann,2026-01-06,,yes,
    Bo,2026-01-20,Ann,,2026-03-10
    Cy,2026-02-03,Ann; Bo,,

The headings and the last two columns may be left out, but dates have to be written that way. Several rows for one person make one member, and have to agree on the joining date. Each of the five headings is read from one column, and the dialog names any other column that has something in it. It asks before it discards a list.

**A list is refused if one cell runs over several lines and has a date like 2026-03-14 in it,** in any column, read or not. Two stray quotation marks, such as ditto marks, make one cell of the rows between them. The refusal gives the line on which that cell starts. Any digits in that shape count as a date, even 2026-02-30.

That rule alone can still lose a member, as when one row has a ditto mark after its date and the next has one before. So a cell of several lines is also refused if it plainly lies between two ditto marks: it has the separator at one end, and the separator or a line break at the other.

In a member's form, **an inviter's whole name gives that member,** whether it's ended by Enter, Tab, a comma or Save. It's the first suggestion, and the arrows or a click choose another. Someone who's already an inviter isn't added again, and the member's own name is kept and flagged. After part of a name, Enter takes the highlighted suggestion. Nothing is suggested until a name is begun, so Enter then adds nobody, and in the empty field it saves the form.

Undo goes back 100 changes, until the page is left or another tab changes the record. A correction is refused if another tab has changed that member since its form was opened.

When nobody is marked, the founder is the earliest joiner who has no invitation that carries credit. An invitation from a later joiner, from oneself or from a name that isn't listed counts for nothing here, and is still kept and flagged. If several share that day, it's the one whose first row comes first in the list, whatever is on that row. If everyone has an invitation that carries credit, there's no founder. The founder is then marked, so a saved or downloaded record keeps them.

That's only a guess, so **mark the founder where it would be wrong,** as when a walk-in is listed above them on the first night, or someone else who joined that day is named as their inviter.

## The rules

1. A member counts once, however many people invited them.
2. Removing someone melts exactly those with no remaining invitation path from a founder.
3. An invitation from a person who joined later is flagged and carries no credit.

Where the brief is silent, the page decides as follows.

- The same day isn't later. So two people can invite each other, but they can't keep each other in the ball.
- Founders are marked as such, and there may be several. They never melt, and are ranked apart from the others.
- Someone who never had a route from a founder stands beside the ball, and isn't charged to anyone's absence. Nor does a lifted person count toward their own cost.
- As many stand beside the open ball as have room for a whole face, earliest first, and the caption counts all who have no route on the date shown. On the hill, each date has room for three. Someone who's left out has no name or invitations in the picture, until Find in the table gives them a neighbor's spot. The Flagged list names all who have no route.
- An invitation from oneself, or from a name that isn't in the record, is flagged too.
- The marks ' ’ ‘ and ʼ are the same wherever names are compared or searched, and a member is shown as their own entry spells them. ONeil, with no mark, is someone else.
- A record that was saved or downloaded with someone under several of those spellings opens with one member for them. That member has the earliest entry's date and spelling, everyone who invited any of them, and the crown if any had it. An invitation that this makes late, or one from a spelling to another, is kept and flagged. A file is taken for such a download if its first line is the same as one's, which had no Left, to the letter and the line ending. In any other list, the spellings have to agree on the date.
- Names are compared without regard to case, and can't have a comma or a semicolon. Any run of spaces, of any kind, is read as one plain space.
- Someone who's lifted or picked stays so when they're renamed. Deleting someone ends their lift, even if it's undone.
- An edit keeps the date that was picked, unless that was the last. If nobody joined or left that day any longer, the ball shows the date before, or else the first.
- A member's color comes from their shortest route, and a tie goes to the inviter who joined first. The colors part where the routes first fork.
- A profile's route runs from left to right, founder first, whatever script its names are in. Each name reads in its own direction, and no mark is added to the record or a download. The roll's news, the flags and the panel's lists keep such names in order too.
- Up to twelve routes each have a color that can be told from the others and from a founder's. Routes take their colors in order of joining, and from the thirteenth on the colors repeat.
- The dates on the hill are evenly spaced, however long the gaps between them were.

### Leaving

A member may have one leaving date, which their form sets and clears. A list has it in the column headed Left, or in the fifth if there are no headings, and every download has that column.

- A leaving date that can't be read, or is before the joining date, is refused. The same day is allowed. Where a person has several rows, a blank gives way to a date, and two different dates are refused.
- Someone has left on their leaving date and after it. From joining until then, they're still singing. Only the date shown matters, never today's.
- Each day on which anyone joined or left is one stop on the slider and the hill, and the roll names who leaves there.
- **Leaving isn't lifting.** A leaving date never changes the founder, a route, a flag or who melts. A leaver keeps their layer, color and any crown, and their invitations keep their credit, even for people who joined after they left. They're picked, ranked, lifted and melted like anyone.
- Once they've left, they have a dark square in place of a face, or are a dark drop in the puddle. The ranking and the panel's lists put "(left)" after their name. That goes for Nesting and those with no route too.

When the record has any leaving date, the tally also says how many of those in the ball, and of those who melted, are still singing. There's then **a choice of what to count,** which starts at Still singing, after a reload and for a new choir too. Changing it keeps the date, the view, the lifts and the pick, and never changes the record. Everyone counts leavers like anyone else. With Still singing:

- A person's cost is the number who would melt without them and haven't left by the date shown. The ranking, the most missed, the suggested lift and each "+N" in Lumps and Nesting use that cost. A cost of 0 isn't ranked.
- The key counts those still singing on each route, and keeps a route with 0. Lumps and Nesting still hold everyone, nested in the same way and in the same order.
- The lists of who melts, who's saved and who would melt name only those still singing, and say how many more have left. The page never says that nobody melts when a leaver does.

Under either choice, inviters, "invited N", flags and those with no route count everyone, and pointing at someone rings all who'd melt.

### Brought in

A profile's "Brought in" is the number of people to whom a chain of invitations leads from that person. Someone who invited nobody has 0, and founders have the line too.

**It isn't a cost.** A cost counts only those who have no other way in, and this figure also counts those who have one. So it's never less than the cost, on the same date and with the same lifts and choice. Showing it never changes the record, a cost or who melts.

- **Each person counts once in a figure,** by rule 1. By hand, you'd count one for each person whom they invited, and add that person's own figure. That gives the same number, unless it meets someone twice. If Ann invited Bo and Cy, and both invited Di, then Bo and Cy each have 1, and Ann has 3 where that sum would give 4.
- Nobody is part of their own figure, even if two people invited each other on the same day, where the sum would never end.
- A flagged invitation adds nothing, by rule 3. A founder who was invited counts like anyone else, with those whom they brought in.
- It goes by the ball as it's shown. Someone who hasn't joined by the date shown, is lifted, has melted or has no route adds nothing to anyone's figure, and has no such line. No chain passes through them.
- With Still singing, someone who has left doesn't count, but those whom they brought in do, and their own figure is still shown. The line then reads "3 still singing". With Everyone, or with no leaving dates in the record, it's just the number.

## Limits

In reading a list:

- Two people with one name and one joining date become one member, without a word.
- Names that look the same may differ, as when one has a zero-width space, or `IŞIK` is typed for `Işık`.
- The guessed founder can be a late walk-in, and the dialog doesn't say whom it will pick.
- A record with no founder can gain one when its download is opened.
- A file that isn't UTF-8 is refused and leaves the list blank, so Start would begin an empty choir.
- A file whose lines end in CR alone is refused.
- A name with quotation marks, such as `Robert "Bob" Smith`, stops the whole list unless its cell is quoted as CSV requires.
- Inviters on separate lines of one cell become one name, which is flagged as not listed.
- A real note of several lines is refused if it has a date. Put it on one line, or write the date another way.
- A row can be lost between stray quotation marks that aren't ditto marks, if no date falls between them.

In keeping the record:

- A list that hasn't been started doesn't survive a reload. Nor does a half-filled form for a member, which Escape also closes without asking.
- Someone who comes back has their leaving date cleared, so their gap isn't kept.
- A ball on the last date moves on when a later member is added.
- A record that's swapped for one that differs by a single name is taken for a rename, so a lift or a pick passes to the newcomer.
- A damaged record can't be got back from the page, which warns and shows the sample. The first edit ends the warning, and leaves the old text in the browser's storage as `choir.unread`.
- A copy of the page from before leaving dates drops them if it saves an edit.

In what's shown:

- Nesting cuts names and numbers from about the fifteenth level, and sooner for long names.
- Where two people invited each other on one day, "Brought in" credits each with the other's followers.
- The roll's news still names an inviter who's lifted, if the newcomer has another route.
- The table's search outlasts its choir, so a new one can seem to be empty.
- The routes' colors weren't chosen for color blindness, though a profile gives a route in words.
- The keyboard zooms the picture, but doesn't pan it.
- On a phone, a swipe to scroll the page usually lifts someone if it starts on the ball.
- Drops in a crowded puddle may overlap, and the "No route in" caption may touch them.
- In a short window about 900 pixels wide, the Roll button covers the founder in Lumps.
- In a window 320 pixels wide, the words under the most missed run into the ball.
- A choir of 2,000 takes about three seconds to load or to lift from, and animates at 5 to 10 frames a second with no GPU.

## What's proved

These hold for any record and any lifts, within the limits under "Where the proofs stop". The claims are in site/src/rules/, site/src/layout/motion.stet and site/src/state/explorer.stet.

**The record**

- A record can't hold two members of the same name.
- If one of a person's rows has a leaving date and another has none, the date is kept. Refusing two different dates is only tested.
- Updating an old record, in which each kind of apostrophe made a different name, never panics and loses nobody. Each member keeps their inviters and any crown, and their joining date gets no later.
- A correction is refused exactly when the member has changed since the form was opened, or the name is someone else's. A refused one changes nothing, and an accepted one leaves as many members as before.
- The rules take each member once, in order of joining, with their own name, dates and founder's mark. Their inviters are exactly the members whom their entry names, and a name finds only its owner.
- An invitation is flagged exactly when it's from a later joiner, from oneself or from a name that isn't listed, and the flag says which.
- No founder is guessed for a list that marks one. Otherwise the only founder is the earliest joiner who has no invitation that carries credit, and there's none if everyone has one. That a tie goes to the one whose row comes first is only tested.

**Who's in the ball, and who melts**

- Someone is in the ball exactly when they have a route: a chain of invitations from a founder, with nobody on it lifted out, and no invitation from a later joiner.
- Anyone else who isn't lifted has melted if they had a route before the lifts, and otherwise counts as having no route.
- The lists of those in the ball, those who melted and those with no route have each person once.
- Putting a long list in order of joining keeps exactly the members who were in it, each once.
- The list of who'd melt without someone has exactly the others who would lose their last route, given who's lifted already. It has nobody twice, no founder, and nobody who joined before that person.
- Adding late invitations, or repeating any, doesn't change who's in the ball. No lift brings in someone who had no route.
- Whatever anyone's leaving date is, the same people are in the ball, and the same people melt.
- Each day on which somebody joined or left has one stop on the slider, and no other day has. A stop takes in exactly those who had joined by then. Later joiners make no difference to whether any of them has a route.

**Who'd be missed**

- Someone has left exactly when their leaving date is on or before the date shown.
- With Still singing, a cost counts exactly those who would melt without that person, and had joined but not left by the date shown, each once. With Everyone, it counts those who had left too.
- Under either choice, the ranking has everyone whose absence costs somebody, once, with that cost. It has the costliest first, and ties in order of joining.
- The most missed are exactly those, founders aside, who cost somebody and whom nobody beats.
- Someone who depends on several people belongs in the lump of the one on whom the fewest depend. That the lumps then nest is only tested.

**Who was brought in**

- Someone has a "Brought in" figure exactly when they had joined by the date shown, and are in the ball.
- With Everyone, it counts exactly the others who had joined by then, and to whom a chain of invitations leads from that person, each once. The chain passes through nobody who's lifted out, and has no invitation from a later joiner. With Still singing, it counts just those of them who hadn't left.
- Everyone whom it counts is in the ball.
- Nobody's figure is less than their cost, on the same date and with the same lifts and choice.

**Routes**

- Everyone in the ball is given a shortest route from a founder, before and after the lifts, and a tie goes to the inviter who joined first.
- Everyone in the ball but a founder has a "via" in the key, even if they were saved by another route. It names the person on their present route at the step where the choir's routes first fork. Anyone before that step is their own "via". Which color each gets is only tested.

**What never happens**

- Matching the names, working out a ball, counting who was brought in and tracing a route never loop forever.
- A point on a name in the picture is never taken for someone else, unless their face or their own name is there too. That it does give the name's owner, and that names and faces are drawn where they're looked for, is only tested.
- Lifting people, putting them back and choosing what to count never write to the saved record.

### Where the proofs stop

- The proofs say that an answer is right, and not that the page can't panic before it gives one. That it doesn't is only tested. A saved record is checked when it's read.
- That nobody leaves before they've joined is checked whenever an entry is made or read.
- Two names are the same if `member_key` says so. That it ignores case and the kind of apostrophe is only tested.
- The proofs begin at the record. That it has what was typed, pasted or corrected is only tested, and so is what renaming or deleting someone does to the invitations that they sent.
- Some answers have no proof, and are only tested: a profile's "Invited by" and "Invited", the ranking's "invited N", who's saved by another route, the key's counts, and the tally's count of those still singing.
- The proofs end at the rules' answers. Handing the rules the right lifts, date and choice, and showing or drawing what they return, is only tested.

## What's only tested

On generated input:

- That those who share a day go founders first and then by name, and that no invitation is flagged twice. Records are compared with a plain model that tells people apart by number.
- That adding, correcting and deleting members agrees with a plain list, and that a record with a founder reads back from its CSV, with its leaving dates, even with awkward names and far-off dates.
- That an old record opens, with each person's earliest date and spelling, and with no member, crown or inviter that it didn't have.
- That whatever is written in a column either counts, or is said to be left out.
- That a list which starts has every member, wherever its ditto marks are, and that a list is refused at just the line where its first cell of several lines with a date starts.
- That each member can be followed through an edit and its undoing, which is how a lift stays with them.
- That branches take their colors in order of joining, that those who are lifted or melt keep theirs, and who's listed as saved by another route. These are compared with a plain model too.
- That the layers round the core have equal areas, and that the lumps nest, each enclosing just its owner and those who'd melt without them.
- That merging rows keeps the members in the order of their first rows. Lists are read under several sets of names, and have to give the same founder.
- That taking away the invitations that are flagged, one by one, never changes the founder.
- That taking away the leaving dates changes no founder, flag, route, color or lump.
- That the ranking on any date, under either choice, is what lifting each person in turn gives in a plain model.
- That "Brought in" equals the sum done by hand wherever that meets nobody twice, and otherwise what ticking off each name gives.
- That no standing figure covers another, and that each beside the ball can be picked.
- That the middle, edges and corners of every name give its owner unless they're on a face, and that no name moves when it's pointed at, in any view, size and zoom. These tests give every letter the same width. Six of the sample's names are also pressed in a browser, at one size.
- That no pan or zoom leaves part of the canvas bare, or sends a press to the wrong place.

On chosen examples:

- That twelve routes and a founder differ in color on the layers, the hats and the key. Every pair is measured in Oklab, which stands for ordinary color vision and not for color blindness.
- That a route's names are in order on the screen, with ten kinds of name each next to each, and that each has its own direction. The news, a flag and a list have one example each.
- That the key shows or counts every route, in four sizes of window.
- That a wide puddle doesn't hide the "No route in" caption. Two lines of its pixels are compared with and without the puddle, on a desktop and a phone.
- Panning with a mouse and a finger, pinching, and that the wheel alone scrolls the page.
- Zooming with Ctrl or Command and the wheel, but only by handing its rule an event, since a test tab's wheel ignores held keys. That the browser's own zoom is then held back was only tried by hand.
- That typing an inviter's whole name gives that member and nobody else, by each way of ending it, among 51 names that contain it. Also that Enter adds nobody when the field is empty or has only spaces, after eight ways of emptying it.
- Reading other layouts of CSV, undo and saving, with two tabs too.
- That each of the panel's five lists opens to the people whom it counts, by mouse, finger and keyboard, that an open one follows the date, lifts and edits, and that one of 200 fits a phone.
- Setting, clearing and refusing a leaving date, and that a record or a download from before them gives the same answers.
- The counts of those still singing in the tally, the key and the lists, the marks on leavers, and the choice by mouse, finger and keyboard.
- That a profile shows "Brought in" in the right words, that it follows the date, lifts, choice and edits, that it fits a phone, and that reading it leaves the saved record, the ranking and the tally as they were.
- That leavers are dark in Slice, Lumps and the puddle, and keep their color and crown.
- That the picked date outlasts an edit, and that a list in the dialog is only discarded after a yes.
- What the page shows. Page tests compare its figures and lists with answers worked out by hand, read colors back from the canvas, and drag with a mouse and a finger. The largest choir in a test has 511 members, which animated at 13 to 36 frames a second with no GPU.

But for how a long name is shortened and each "+N", the words of the lettering on the canvas were only looked at. So were the even spacing of the dates, the scenery, and leavers who are tiny, lifted, beside the ball or in Roll.

## The code

In site/src/, rules/ has the rules, layout/ works out where things go, and paint/ draws them. None of those has a var or a view. state/ has what the page knows, and views/ has its markup.

The page uses Stet's look, data table, tree view, dialogs, tabs, menus, toasts, tooltips, MultiSelect, uploads, icons, undo and gestures. It leaves these parts:

- **extra/zoomable's frame** enlarges a finished picture, and takes drags for panning. Here a drag may lift a person, and the names are laid out afresh at each scale. So the page uses just that package's zoom rules and buttons.
- **extra/panes,** since the side panel needs only one width, and goes under the picture on a phone.
- **widgets/shortcuts,** since the page's only key of its own is Escape.
