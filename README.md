# The Word of Mouth Snowball

This web page shows a choir how it grew by word of mouth, and whose absence would have cost it the most members. You give it a list of who joined when, and who invited them. It rolls that record downhill as a growing snowball. Lift someone out, and everyone who had no other way in melts.

Three rules always hold:

1. A member counts once, however many people invited them.
2. Removing someone melts exactly those with no remaining invitation path from a founder. The page calls such a path a *route*.
3. An invitation from a person who joined later is flagged and carries no credit.

## Run it

The page is written in Stet, whose pages are experimental, and it has only been tried in Chromium.

    stet run --watch    # serves the page, and prints its address
    stet prove          # proves the rules
    stet test           # runs the tests, which need Node 22.15 or later, and Chromium
    stet release        # writes the site to site/dist

## Find who'd be most missed

The page opens on an invented choir. Press **Use your own choir**, paste this list under "Its members", and press **Start**.

    Name,Joined,Invited by,Founder,Left
    Ann,2026-01-06,,yes,
    Bo,2026-01-13,Ann,,
    Cy,2026-01-20,Ann,,
    Di,2026-01-27,Bo,,2026-03-03
    Ed,2026-02-03,Di,,
    Flo,2026-02-10,Bo; Cy,,
    Gil,2026-02-17,Hal,,
    Hal,2026-02-24,Bo,,

The ball rolls to Mar 3, 2026, the day that Di leaves. There are then 7 in the ball, and 6 of them are still singing. Gil stays outside, since Hal joined after Gil, and that invitation is the one flag.

**Most missed** gives each person's *cost*, which is how many would melt without them. It starts by counting those who are **Still singing**, and you can choose **Everyone** instead.

| Without | These would melt | Still singing | Everyone |
|-|-|-|-|
| Bo | Di, Ed and Hal | 2 | 3 |
| Di | Ed | 1 | 1 |
| Ann, the founder | all the others in the ball | 5 | 6 |

With Still singing chosen, press **Lift** beside Bo. There are now 3 in the ball and 3 have melted. Flo stays, because Cy invited Flo too. The panel says:

> 2 who are still singing melt: Ed and Hal.
>
> 1 more has left.
>
> Saved by another route: Flo.

**Put Bo back** ends the lift. You can also lift someone by dragging them out of the ball, lift several people, and replay the roll without them.

The picture has three views, and the slider sets the date for all of them.

- **Roll** gathers the members date by date, each in a layer of their route's color.
- **Slice** cuts the ball open to show the invitations. Point at someone to ring all who'd melt without them, or pick them to read their profile.
- **Lumps** is what the ball settles into after a lift. Each lump holds the person at its top and all who depend on them, and **Nesting** lists the same lumps as a tree.

Zoom with the buttons, a pinch, or Ctrl and the wheel. The table under the picture edits the record and downloads it. The record is kept only in your browser, and only an edit changes it.

## The other rules

### Routes and costs

- The same day isn't later. So two people can invite each other, but they can't keep each other in the ball.
- An invitation from oneself, or from a name that isn't in the record, is flagged and carries no credit too. A flagged invitation stays in the record.
- There may be several founders. They never melt, and are ranked apart from the others.
- Someone who never had a route is part of nobody's cost, and nobody is part of their own. A cost of 0 isn't ranked.
- A profile's **Brought in** counts the others to whom a chain of invitations leads from that person, even if they had another way in. If Ann invited Bo and Cy, and both invited Di, then Bo and Cy each have 1, and Ann has 3. Only those who are in the ball on the date shown have the figure, add to one or pass a chain on. A founder counts like anyone else.

### Leaving

- A member may have one leaving date, on or after the day that they joined. They've left once the date shown reaches it, whatever today's date is.
- **Leaving isn't lifting.** A leaver stays in the ball with their color and any crown, and their invitations keep their credit, even for people who joined after they left.
- A leaver has a dark square for a face, melts into a dark drop, and has "(left)" after their name in the ranking, in Nesting and in the panel's lists.
- Once the record has a leaving date, the tally says how many are still singing, and the page offers its choice of what to count. A reload or a new choir starts at Still singing.
- Still singing leaves leavers out of every cost, "+N" and "Brought in", and out of the key, which keeps a route with 0. The lists of who melts, who's saved and who would melt then give leavers only as a number, and never say that nobody melts when a leaver does. Everything else counts everyone.

### Names

- Names are compared without regard to case, and the marks ' ’ ‘ and ʼ count as one, in a search too. ONeil, with no mark, is someone else. A member is shown as their own entry spells them.
- A name can't have a comma or a semicolon. Any run of spaces, of any kind, is read as one plain space.
- An old record or download may have one person under several apostrophes. It opens with one member, who has the earliest entry's date and spelling, all the inviters, and any crown. A file is taken for such a download if its first line is exactly `Name,Joined,Invited by,Founder`, ended by CRLF.

### Lists and files

- The last two columns may be left out, and so may the headings if the columns are in the example's order. Dates have to be written as they are there. A blank list starts an empty choir.
- Each heading is read from one column, and the dialog names any other column that has something in it. It asks before it discards a list.
- Several rows for one person make one member, and have to agree on the dates. A blank leaving date gives way to a real one.
- If no founder is marked, the page marks the earliest joiner who has no invitation that carries credit, if there is one. A tie goes to the one whose first row comes first. That's only a guess, so mark the founder where it would be wrong.
- Two stray quotation marks, such as ditto marks, make one cell of the rows between them. So a cell of several lines, in any column, is refused if it has any digits shaped like 2026-03-14. It's also refused if it has the separator at one end, and the separator or a line break at the other. The refusal gives the line on which the cell starts.

### Editing

- In a member's form, an inviter's whole name gives that member, whether it's ended by Enter, Tab, a comma or Save. It's the first suggestion, and the arrows or a click choose another. After part of a name, Enter takes the highlighted suggestion. Until a name is begun it adds nobody, and in the empty field it saves the form.
- Undo goes back 100 changes, until the page is left or another tab changes the record. A correction is refused if another tab has changed that member since its form was opened.
- Someone who's lifted or picked stays so when they're renamed. Deleting someone ends their lift, even if it's undone.
- An edit keeps the date that was picked, unless the ball is on the last date. If nobody joins or leaves that day any longer, the ball shows the date before, or else the first.

### The picture and the panel

- Each day on which anyone joined or left is one stop on the slider and the hill. The stops are evenly spaced, and the roll says who joins and leaves at each.
- A member's color comes from their shortest remaining route, and a tie goes to the inviter who joined first. The colors part where the routes first fork, and are given out in order of joining.
- Twelve routes have colors that differ from each other's and a founder's, and then the colors repeat. The key shows twelve, and a line such as "8 more routes" opens the rest.
- Those with no route stand beside the open ball, earliest first, as far as there's room for a whole face. On the hill, each date has room for three. The caption counts them all, Flagged names them all, and one who's left out isn't drawn until Find in the table gives them a neighbor's spot.
- A name in the picture, with its "+N", can be pointed at, pressed or dragged like its owner's face, and stays put when it's pointed at. Where it lies over another face, the face wins. A name is left out where there's no room for it.
- A list of more than twelve names ends in a count, such as "6 others", which opens it in order of joining. It then follows the date, the lifts and any edit until "Show fewer" closes it. Someone else's profile starts closed, and so do the lists after a first lift.
- Names in a route, the news, a flag or a list run from left to right in any script, and each reads in its own direction.

## Limits

In reading a list:

- Two people with one name and one joining date become one member, without a word.
- Names that look the same may differ, as when one has a zero-width space, or `IŞIK` is typed for `Işık`.
- The guessed founder can be a late walk-in, and the dialog doesn't say whom it will pick.
- A record with no founder can gain one when its download is opened.
- A file that isn't UTF-8 is refused and leaves the list blank, so Start would begin an empty choir.
- A file whose lines end in CR alone is refused.
- A name with quotation marks, such as `Robert "Bob" Smith`, stops the whole list unless its cell is quoted as CSV requires.
- Inviters on separate lines of one cell become one name, which is flagged as not listed.
- A real note of several lines is refused if it has a date. Put it on one line, or write the date another way.
- A row can be lost between stray quotation marks that aren't ditto marks, if no date falls between them.

In keeping the record:

- A list that hasn't been started doesn't survive a reload. Nor does a half-filled form for a member, which Escape also closes without asking.
- Someone who comes back has their leaving date cleared, so their gap isn't kept.
- A ball on the last date moves on when a later member is added.
- A record that's swapped for one that differs by a single name is taken for a rename, so a lift or a pick passes to the newcomer.
- A damaged record can't be got back from the page, which warns and shows the sample. The first edit ends the warning, and leaves the old text in the browser's storage as `choir.unread`.
- A copy of the page from before leaving dates drops them if it saves an edit.

In what's shown:

- Nesting cuts names and numbers from about the fifteenth level, and sooner for long names.
- Where two people invited each other on one day, "Brought in" credits each with the other's followers.
- The roll's news still names an inviter who's lifted, if the newcomer has another route.
- The table's search outlasts its choir, so a new one can seem to be empty.
- The routes' colors weren't chosen for color blindness, though a profile gives a route in words.
- The keyboard zooms the picture, but doesn't pan it.
- On a phone, a swipe to scroll the page usually lifts someone if it starts on the ball.
- Drops in a crowded puddle may overlap, and the "No route in" caption may touch them.
- In a short window about 900 pixels wide, the Roll button covers the founder in Lumps.
- In a window 320 pixels wide, the words under the most missed run into the ball.
- A choir of 2,000 takes about three seconds to load or to lift from, and animates at 5 to 10 frames a second with no GPU.

## What's proved

Stet's prover shows that these hold for every record, date and set of lifts. The claims are in site/src/rules/, site/src/layout/picking.stet and site/src/state/.

- **The three rules hold.** A record can't have two members of one name, and each is counted once. Someone is in the ball exactly when they have a route that passes through nobody who's lifted. Anyone else who isn't lifted has melted exactly if they had a route before. An invitation is flagged exactly when it's late, from oneself or from a name that isn't listed, and adding a late or repeated one lets nobody in.
- **Costs are exact.** A cost counts exactly those who would lose their last route, have joined by the date shown and count under the choice. The ranking has everyone who costs somebody, costliest first, with ties in order of joining. The most missed are all who tie for the top, founders aside.
- **"Brought in" is exact** in the same way, and is never less than that person's cost.
- **Dates are exact.** The slider has one stop for each day of joining or leaving, and each takes in just those who had joined by then. Whether one of them has a route depends on neither later joiners nor leaving dates.
- **Routes are the shortest,** with ties settled as above. Everyone in the ball but a founder belongs to a branch that's named for someone on their present route, no further along than the first fork. Someone who depends on several people belongs in the lump of the one on whom the fewest depend.
- **Lists lose nobody.** Opening a long list keeps each of its members once, and where leavers are given as a number, that and the names add up to all on the list who have joined.
- **The record is kept safe.** An old one is updated without a panic, and loses no member, inviter or crown. A blank never erases a leaving date when rows are joined. A correction is refused exactly when the entry has changed or the name is taken, and then changes nothing. Lifting, putting back and choosing what to count never write to the record.
- **A founder is guessed only if none is marked,** and is the earliest joiner who has no invitation that carries credit.
- **A press on a name never picks someone else,** unless their face or their own name is there too.
- **Nothing loops forever** in matching names, working out a ball, counting who was brought in or tracing a route.

The proofs begin at the record and end at the rules' answers. Except where it's said above, they show that an answer is right, and not that the page can't panic before it gives one. That nobody leaves before they've joined is checked whenever an entry is made or read.

## What's only tested

These are tested on generated input, often against a plain model:

- A list that starts has every member, wherever its ditto marks are, and each of its columns either counts or is said to be left out. A second leaving date is refused, a tie for founder goes to the first row, and a download reads back.
- Names match whatever their case or apostrophe, and those who share a day go founders first and then by name.
- Adding, renaming and deleting members changes the right entries and invitations, and a lift follows its person.
- No invitation is flagged twice, the right people are saved by another route, and each branch gets the right color.
- The layers have equal areas, the lumps nest, and no standing figure covers another.
- A press on a name does pick its owner, and finds what's drawn under it after any pan or zoom. These tests give every letter the same width.

These are tested on chosen examples, most of them in Chromium:

- The page hands the rules the right lifts, date and choice, and shows what they return. That includes the example above, and colors that are read back from the canvas.
- A profile's "Invited by" and "Invited", the ranking's "invited N", the key's counts and the tally's count of those still singing are right.
- The dialogs, the inviters field, Undo and saving work, with two tabs and with old records too.
- The mouse, a finger and the keyboard work, the page fits a phone, and right-to-left names stay in order.
- Twelve routes' colors can be told apart with ordinary color vision.
- A choir of 511 can be lifted from, and random clicks raise no error.

Zooming with Ctrl and the wheel has a test of its rule, but in a browser it was only tried by hand. The scenery, the spacing of the dates and most lettering on the canvas were only looked at. So were leavers who are tiny, lifted, beside the ball or in Roll.

## The code

In site/src/, rules/ has the rules, layout/ works out where things go, and paint/ draws them. None of those has a var or a view. state/ has what the page knows, and views/ has its markup.

A module's tests are beside it, and the tests of the whole page are in site/src/ itself. To write one, take its steps from visits.tests, its choir from rules/choirs.tests, and any scene from layout/scenes.tests.

The page uses Stet's look, data table, tree view, dialogs, tabs, menus, toasts, tooltips, MultiSelect, uploads, icons, undo and gestures. It leaves out these parts:

- **extra/zoomable's frame** enlarges a finished picture, and takes drags for panning. Here a drag may lift a person, and the names are laid out afresh at each scale. So the page uses just that package's zoom rules and buttons.
- **extra/panes** isn't needed, since the side panel has only one width, and goes under the picture on a phone.
- **widgets/shortcuts** isn't needed, since the page's only key of its own is Escape.
