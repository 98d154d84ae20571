# Notes

## Open questions
None.

## Rules that must always hold
1. A two-page painting always faces itself, with its left half on the left and its right half on the right, in both editions. In a sewn album, it's on one side of one sheet.
2. Both editions have every painting once, in the master's order. The Persian one runs from right to left, and the English one from left to right.
3. A painting faces the same thing in both editions and in every binding, so a change of binding undoes no answer.
4. A page is left blank only where no painting can go on it. The one exception is a sewn album's wholly blank openings, which fill a gap before a two-page painting or the colophon, and go nowhere else.
5. The sheets, folded and nested, make exactly the book that the diagrams show, with every page once.
6. A painting has the same page number in both editions, on every screen and in both spreadsheets. Once its album is released, that never changes. Nor does anything else in a released album, and it's never deleted.
7. Only a painting's own painter can approve its placement or ask for a change, and nobody else can take that answer away while the placement stays as it is. The master can't answer for anyone else.
8. A painting that comes to face something else, whether another neighbor or a blank, has to be approved again, even if the old placement later comes back.
9. An album's paintings have different ids. Each has at most one answer, which the screens show as it's saved.
10. The master is warned of just the answers that a change would undo, going by those on their screen. A change that would undo any other is refused, even a newer answer for a painting that the warning named, and the next try warns afresh. A draft order's warning dates from its last move, even if the bar has since come to name more. The one exception is a removed painting's own answer, which goes with it unnamed, however new it is.
11. Only a master begins, names, fills, orders, binds, releases or deletes an album.
12. An album is released only when it has paintings, and every one of them is approved where it now is. What's released is what the master saw, including the binding, the painters' names and which page a lone painting is on.
13. An order that the master was allowed to discard is never saved.
14. An answer or a picture that arrives late never replaces one that was saved after it was sent.
15. A saved picture is never replaced or removed while a painting has it. A new picture gets a new id.
16. An album's history and its requests are never rewritten. An entry keeps the names that people had at the time, though one from before names were kept shows its author's present name. They go when the album is deleted, and so do its pictures.
17. Nobody outside the atelier sees anything. Within it, only the masters and the painter who wrote it can read a request for a change.
18. A person who has been disabled or demoted stays so until a master who has seen that undoes it.
19. Nobody can take a name that another person has.
20. No new title or name prints as nothing, in either edition.
21. Every title and name is drawn whole, in the direction of its own first letter, and never changes how the words around it are drawn.

## Other rules

### People
- A visitor can sign in, or choose a password by a mailed link. Nobody joins without an invitation.
- A painter sees every album, both its editions, its sheets, its history and who has answered. They can change an answer until the release, and can change their own name and password.
- A master can do all that, and may have paintings too. They also see email addresses, and invite, promote and disable people. Any master can demote or disable another.
- A painting can be listed under someone who hasn't yet accepted their invitation. That invitation can't then be withdrawn.
- Inviting someone again, before they've accepted, sends a new link and replaces both forms of their name with what's typed.
- Enable, “Make a master” and “Withdraw the invitation” are refused if that person has been enabled, disabled, promoted or demoted since the screen showed them, even if the account looks the same again, or the decision changed nothing. The master is told to look again. One who has seen that a person is disabled can withdraw their invitation, which frees the address. Disable and “Make a painter” work however old the screen is.
- Painters are mailed only when a master sends reminders, and only if they still have something to answer. Each press sends its own mail, even if an earlier one is still held up.
- Every mail is in both languages, in its subject and its text, and gives its link once. An invitation's link lasts a week, a password link lasts an hour, and each mail says so.

### Titles and names
- A title or a name needs its English form. If it has no Persian form, the Persian edition uses the English. A form that has only spaces and characters that print as nothing, such as zero-width non-joiners, counts as empty. Such characters among visible ones are kept.
- A saved title or name that prints as nothing stays so, and can still be released, until its form is saved again. For a painting, that's any edit in its dialog. A blank English form then has to be filled in, and a blank Persian one is dropped, which asks the painters again as any new title does.
- The screens ignore a title's or a name's direction overrides, embeddings and isolates, and any direction mark before its first letter. One with no letter runs from left to right. The spreadsheets and the mail have the text as it's saved, and so does the field that edits it, which runs the way of its first letter.
- In the page list, a title comes before its painter's name in the direction that the app is being read in, in both editions' columns.
- A name is refused, on the account screen and in an invitation, if either edition would print it as it does another person's, even one who is invited or disabled. A refused invitation adds nobody and sends nothing. A name is free again once its owner changes it, or their invitation is withdrawn.
- In comparing names, capitals, spaces and the characters that print as nothing are ignored. Arabic ي and ك count as Persian ی and ک, and an accent is the same however it was typed.
- People who already share a name can keep it, and can change its other form. Whoever gives it up can't have it back while the other has it. A master who is added by the server's settings starts as “The master”, even if that's taken.

### Paintings and answers
- An album holds up to 300 paintings.
- A picture is optional, and a sketch stands in for it. It's shrunk to 2,000 pixels, so it's for planning and not for the press. A two-page picture is split down its middle.
- If two pictures for one painting are uploading at once, the first to arrive is kept, and the other is refused.
- Any change to a painting's titles, painter or picture asks its painter again, and its neighbor's, even if it only mends a spelling.
- An approval stands when its page number changes, when the two paintings in its opening change sides, when the album is renamed, or when a painter changes their name.
- A master may give a painting to another painter unasked. Its history entry then says from whom to whom, in place of “edited”.
- Nobody answers for a painter who has died or left. The album waits until their paintings are taken out, or given to another painter.
- A request for a change holds up the release until its painter approves. If the placement changes, the request is closed and the painter is asked afresh. A closed request stays in the history.
- A new order is a draft until the master saves it, so trying one out costs no approvals.
- From the press of “Save order” until the reply, the bar says that the order is being saved, Discard can't be pressed, and leaving the screen warns that it won't stop the save. A move made meanwhile, even back to the old order, stays as a draft. If the save is refused, the draft stays and can be discarded.
- If the page gives up on a save without learning what became of it, the bar says so. Discard stays off until the master saves again, or the saved order changes.

### Pages
- Page 1 is the title page, the last page is the colophon, and each faces the inside of a cover. The first opening is pages 2 and 3, unless sewing puts a blank one there.
- The master can give a one-page painting an opening to itself. It then faces a blank.
- A lone painting, which is one that faces a blank, is on the odd page in every binding. So it's on the right in the English edition, and on the left in the Persian. Its blank reads “Blank”, and never “added for sewing”.
- An album that was released while lone paintings were on the even page keeps them there. To print it the new way, as for any corrected printing, make a new album.
- Previous and Next, on a painting's opening, pass over wholly blank openings.
- On a phone, none of an album's links is alone on its row. A master's six are three and three. The five that a painter or a released album has are on one row, or three and two on a narrow phone.

### Binding and sheets
- An album is loose leaves until a master has it sewn, in gatherings of up to 1, 2, 3 or 4 sheets.
- The Binding dialog opens with the focus on the album's own binding, and shows the pages, blanks and gatherings that each choice would give. Those counts, and Sheets, follow the saved order, even while a draft is on the screen.
- A change of binding, a release or a deletion is refused if the binding isn't the one that the master saw, even if they chose the one that it now has.
- The history says from which binding to which. Saving the binding that an album already has adds no entry.
- Sewing keeps the openings, in their order. Each two-page painting takes the first middle of a gathering that it can.
- A gathering has from one sheet up to the binding's limit. The thicknesses are those that give the fewest pages. In a tie, they give the fewest blank openings before the last painting, then the thickest first gathering, then the thickest second, and so on. Both editions have the same gatherings.
- The diagrams mark the page that each gathering begins on, its middle, and the blanks that were added for sewing. The page list and the spreadsheets call every blank “Blank”, and the counts include them all.
- Gatherings are numbered from the front of the book, and sheets from the outermost in each. A sheet's outside has its lowest and highest pages, and its inside has the other two. The even page is on the left in the English edition, and on the right in the Persian, whichever language the app is read in.
- The sheets' spreadsheet has a row for each side of each sheet, with its contents worded as in the page list. The English edition comes first, and rows go by gathering, then sheet, with the outside first.
- Until the release, Sheets says that it's a draft, and so does the name of its download. Loose leaves have no sheets, and no download of them.
