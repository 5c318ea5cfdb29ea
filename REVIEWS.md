# Reviews

## 2027-01-08, at b4aeedd

I drove the released page in Chromium.

- On 250 random choirs, with 2,500 changes of date, lift, choice and view, the tally, the ranking and "Brought in" always matched a separate model. The choirs had same-day circles, flagged invitations, several founders and leavers.
- About 1,100 random clicks and drags, some while a second tab deleted members, raised no error.
- I also tried odd names, dates, separators and encodings, a download read back, a list pasted twice, double clicks, forms in two tabs, replacing a choir and undoing that, full storage, a damaged record, other languages and a phone's width.
- No step took over 4 s, on a choir of 2,000 or on a chain, a star or one day's intake of 600.

### Bugs

**1. Typing an inviter's exact name and pressing Enter can credit someone else.**

- Input: on the sample, press Add a member and type `Uma`. In "Everyone who invited them", type `Ben` and press Enter. Press Enter again, or Save.
- Right answer: Ben invited Uma, since that's a member's whole name, exactly as it's listed. Ben's cost goes from 0 to 1, and Abena's stays at 4.
- What happened: the field took **Abena**, the first of the suggestions "Abena" and "Ben", and the record was saved with her as Uma's inviter. Abena's cost went from 4 to 5, Kofi's from 5 to 6, and Ben's profile still said "Nobody would melt without Ben". There's no warning or flag, so only the highlighted suggestion and the chip show it.
- Editing does the same. In a choir with Jo and Al Jones, `Jo` and Enter gives Al Jones, while `Jo` and Tab gives Jo.

**2. Enter after a comma adds an inviter whom nobody named.**

- Input: as above, but type `Ben,` and press Enter, with nothing left in the field.
- Right answer: Ben is the only inviter. After `Ann` and Enter, the same key in the same empty field saves the form.
- What happened: the form stayed open, with **Ben and Abena**, who is first in the alphabet. In another choir, `Ann,` and Enter gave Ann and Bo.

### For the owner to decide

I saw each of these, and most look deliberate.

- **"Brought in" can credit someone with their own inviter's followers.** Ann invited Bo, Bo and Cy name each other on one day, and Bo later invited Di and Ed. Cy came in only through Bo, and yet has 3, as Bo does. It also isn't the ticket's sum where two chains meet: Ann has 3 in README.md's example, and 4 on paper.
- **The guessed founder can be a late walk-in.** With `Ann,2026-01-06,Bo`, `Bo,2026-01-06,Ann`, `Cy,2026-01-13,Ann` and `Walt,2026-05-01`, Walt is crowned and is alone in the ball. The dialog doesn't say whom it will pick.
- **A refused file can still replace the choir.** A file in Windows-1252 or UTF-16 gets "That file isn't text" and leaves the list blank. Start then asks the usual question, and replaces the record with an empty one. A file whose lines end in CR alone is refused with "a CR isn't followed by an LF".
- **A damaged record can't be got back from the page.** After one edit of the sample that stands in for it, the warning is gone. The old text is still in the browser's storage, as `choir.unread`, but nothing says so.
- **A pasted name such as `Robert "Bob" Smith` stops the whole list,** with "an unquoted cell contains a quote".
- **Two people with one name who joined on the same day become one member,** without a word. So do `Ann,2026-01-06,,yes` and `Ann,2026-01-06,,no`, who is then a founder.
- **Some names that look the same aren't.** `Bo` and `Bo` with a zero-width space are two members, with no flag. `IŞIK` doesn't match `Işık`, though that invitation is flagged.
- **The last date isn't kept through an edit,** though README.md says that a picked date is. Slide to the last date and add a later member, and the ball moves on to their date.
- **A record with no founder gains one** when its download is opened.
- **Escape closes a half-filled form for a member** without asking.
- **A lift can pass to a stranger.** Replace Ann, Bo and Cy by Ann, Di and Cy, lift Di and press Undo. The page says "Without Bo".
