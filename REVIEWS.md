# Reviews

## 2027-01-08, at b4aeedd

I drove the released page in Chromium.

- On 250 random choirs, with 2,500 changes of date, lift, choice and view, the tally, the ranking and "Brought in" always matched a separate model. The choirs had same-day circles, flagged invitations, several founders and leavers.
- About 1,100 random clicks and drags, some while a second tab deleted members, raised no error.
- I also tried odd names, dates, separators and encodings, a download read back, a list pasted twice, double clicks, forms in two tabs, replacing a choir and undoing that, full storage, a damaged record, other languages and a phone's width.
- No step took over 4 s, on a choir of 2,000 or on a chain, a star or one day's intake of 600.

### Bugs

**1. Typing an inviter's exact name and pressing Enter can credit someone else.**

- Input: on the sample, press Add a member and type `Uma`. In "Everyone who invited them", type `Ben` and press Enter. Press Enter again, or Save.
- Right answer: Ben invited Uma, since that's a member's whole name, exactly as it's listed. Ben's cost goes from 0 to 1, and Abena's stays at 4.
- What happened: the field took **Abena**, the first of the suggestions "Abena" and "Ben", and the record was saved with her as Uma's inviter. Abena's cost went from 4 to 5, Kofi's from 5 to 6, and Ben's profile still said "Nobody would melt without Ben". There's no warning or flag, so only the highlighted suggestion and the chip show it.
- Editing does the same. In a choir with Jo and Al Jones, `Jo` and Enter gives Al Jones, while `Jo` and Tab gives Jo.

**2. Enter after a comma adds an inviter whom nobody named.**

- Input: as above, but type `Ben,` and press Enter, with nothing left in the field.
- Right answer: Ben is the only inviter. After `Ann` and Enter, the same key in the same empty field saves the form.
- What happened: the form stayed open, with **Ben and Abena**, who is first in the alphabet. In another choir, `Ann,` and Enter gave Ann and Bo.

### For the owner to decide

I saw each of these, and most look deliberate.

- **"Brought in" can credit someone with their own inviter's followers.** Ann invited Bo, Bo and Cy name each other on one day, and Bo later invited Di and Ed. Cy came in only through Bo, and yet has 3, as Bo does. It also isn't the ticket's sum where two chains meet: Ann has 3 in README.md's example, and 4 on paper.
- **The guessed founder can be a late walk-in.** With `Ann,2026-01-06,Bo`, `Bo,2026-01-06,Ann`, `Cy,2026-01-13,Ann` and `Walt,2026-05-01`, Walt is crowned and is alone in the ball. The dialog doesn't say whom it will pick.
- **A refused file can still replace the choir.** A file in Windows-1252 or UTF-16 gets "That file isn't text" and leaves the list blank. Start then asks the usual question, and replaces the record with an empty one. A file whose lines end in CR alone is refused with "a CR isn't followed by an LF".
- **A damaged record can't be got back from the page.** After one edit of the sample that stands in for it, the warning is gone. The old text is still in the browser's storage, as `choir.unread`, but nothing says so.
- **A pasted name such as `Robert "Bob" Smith` stops the whole list,** with "an unquoted cell contains a quote".
- **Two people with one name who joined on the same day become one member,** without a word. So do `Ann,2026-01-06,,yes` and `Ann,2026-01-06,,no`, who is then a founder.
- **Some names that look the same aren't.** `Bo` and `Bo` with a zero-width space are two members, with no flag. `IŞIK` doesn't match `Işık`, though that invitation is flagged.
- **The last date isn't kept through an edit,** though README.md says that a picked date is. Slide to the last date and add a later member, and the ball moves on to their date.
- **A record with no founder gains one** when its download is opened.
- **Escape closes a half-filled form for a member** without asking.
- **A lift can pass to a stranger.** Replace Ann, Bo and Cy by Ann, Di and Cy, lift Di and press Undo. The page says "Without Bo".

## 2027-01-08, at 80b0955

I drove the released page in Chromium, and looked where the review above didn't: at the canvas, Nesting and the table.

- On 60 random choirs, 590 clicks on faces in Slice and Lumps all picked the right person. Lifts by dragging and each "+N" matched a separate model, and no face hid another. I skipped the nine choirs that had more walk-ins than room to stand.
- After a dozen edits, lifts and changes of view in the middle of the animation, everyone came to rest in the right place.
- I also tried the table's search, sorting and pages, the slider by keyboard, five time zones, years from 0 to 20266, a record in the oldest saved format, storage that's blocked or cleared, and windows from 320 to 1920 pixels wide. Nothing raised an error.

Both bugs above are still open. The second needs no comma: edit Milo, click in "Everyone who invited them" and press Enter, and Abena is added.

### Bugs

None of these changes the record or a cost.

**1. In Lumps, pressing a name can pick or lift someone else.**

- Input: on the sample, in a window of 1300 by 850, choose Lumps. Click the middle of the name "Marcus +1". Then drag that name out of the ball.
- Right answer: Marcus is picked and then lifted, and Felix melts. Pressing a name picks its owner for everyone in the ball in Slice, and for most of them in Lumps.
- What happened: the click opened **Felix's** profile, and the drag gave "Without Felix" and "Nobody melts".
- Twelve of the 57 names pick the wrong person at that size. At 1366 by 768, ten do, and "Dot +12" picks Ines. At 1440 by 900, seven do, and at 1920 by 1080, none.

**2. A profile's route is shown in the wrong order where two names in a row are in Arabic or Hebrew.**

- Input: start this list, and pick Di.

      Ann,2026-01-06
      ليلى,2026-01-13,Ann
      عمر,2026-01-20,ليلى
      Di,2026-01-27,عمر

- Right answer: the arrows lead from Ann to Layla (the second row), to Omar (the third) and to Di, since that's who invited whom.
- What happened: on the screen they lead from **Ann to Omar, to Layla and to Di**, and none of those three invitations was made. With every name in Hebrew, the arrows lead from the member to the founder. The page's text is in the right order, so it only shows in a picture.

**3. Nesting can't be read from the fifteenth level down.**

- Input: the chain of the ticket's case 7, cut to M1 to M20. Open Nesting, and press M20 in the table.
- Right answer: each row has its name and its "+N", as M1 to M14 do, if need be after scrolling sideways.
- What happened: M15 to M20 all read **"M…"**, with no number, even when scrolled fully to the right. In a chain of 40, pressing M30 leaves the panel looking empty. Names such as "Ravi Kapoor" are cut from the twelfth level.

### For the owner to decide

- **Ditto marks in a list can drop a member without a word.** With the headings `Name,Joined,Invited by,Notes`, the rows `Bo,2026-01-13,Ann,"` and `Cy,2026-01-20,Bo,"` give a choir with no Cy. That's how CSV reads quotes, but the dialog only says that it leaves out Notes, and never how many members it found.
- **Inviters on separate lines of one cell become one name,** such as "Ann Bo", who isn't listed. Their guest then has no route.
- **On a phone, a swipe to scroll the page usually lifts someone if it starts on the ball.** Eight of ten did, on the sample's first screen.
- **The roll still credits someone who's lifted.** Without Marcus, it says "Marcus has been lifted out", and three dates later "Sam joins, invited by Priya and Marcus".
- **The table's search outlasts its choir.** Search for Milo and start your own, and the table says "No results".
- **Two sizes of window hide something.** From 900 to 930 pixels wide, the Roll button covers the founder in Lumps. At 320, the words under the most missed run into the ball, white on white.
