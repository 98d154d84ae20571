# Notes

## Open questions
None.

## Rules that must always hold
1. A two-page painting always faces itself. Its left half is on the left and its right half on the right, in both editions.
2. Both editions have every painting once, in the master's order. The Persian one runs from right to left, and the English one from left to right.
3. A painting faces the same thing in both editions.
4. A page is left blank only where no painting can go on it. The one exception is a sewn album's wholly blank openings, which fill a gap before a two-page painting or the colophon, and go nowhere else.
5. Only a painting's own painter can approve its placement, or ask for a change. The master can't answer for anyone else.
6. A painting that's given a different facing neighbor has to be approved again, even if the old neighbor later comes back.
7. Nobody but its painter can take an answer away while the placement stays as it is.
8. Only the master begins, names, fills, orders, binds, releases or deletes an album.
9. An album is released only when it has paintings, and every one of them is approved where it now is.
10. A released album never changes, and is never deleted. Each of its paintings stays on the page that it was released on.
11. Only the masters and the painter who wrote it can read a request for a change.
12. Nobody outside the atelier sees anything.
13. An album's paintings have different ids, and each has at most one answer.
14. A picture is never replaced or removed while a painting has it. A new picture gets a new id.
15. The screens show each painting's answer as it's saved, and the master is warned of just the answers that a change would undo. No change to the paintings undoes an answer that they weren't warned of, or that came after the warning, apart from a removed painting's own.
16. An album's history and its requests are never rewritten. They go when it's deleted, and so do its pictures.
17. What's released is what the master saw, including the binding, the painters' names and which page a lone painting is on.
18. An answer or a picture that arrives late never replaces one that was saved after it was sent.
19. Nobody can take a name that another person has.
20. What a new history entry says never changes afterwards, whoever changes their name.
21. A person who has been disabled or demoted stays so until a master who has seen that undoes it.
22. In a sewn album, each two-page painting is on one side of one sheet, with its left half on the left and its right half on the right, in both editions.
23. The sheets, folded and nested, make exactly the book that the diagrams show, with every page once.
24. A binding never changes what a painting faces, so changing it undoes no answer.
25. Exchanging a painting with its blank changes no answer, and no count of pages, blanks or gatherings.
26. Every screen and spreadsheet has a painting on the same page, with the same number in both editions.
27. An order that the master was allowed to discard is never saved.
28. No new title or name prints as nothing, in either edition.
29. Every title and name is drawn whole, in the direction of its own first letter, and never changes how the words around it are drawn.

## Who may do what
- **A visitor** can sign in, or choose a password by a mailed link. Nobody joins without an invitation.
- **A painter** sees every album, both its editions, its sheets, its history and who has answered. They answer for their own paintings, and can change an answer until the release. They can change their own name and password.
- **A master** can do all that, and may have paintings too. They plan, bind and release albums, read requests for changes, see email addresses, and invite, promote and disable people. Any master can demote or disable another.

## Other rules
- Page 1 is the title page, the last page is the colophon, and each faces the inside of a cover. The first opening is pages 2 and 3, unless sewing puts a blank one there.
- A lone painting, which is one that faces a blank, is on the odd page, and its blank comes before it, on the even page. So the painting is on the right in the English edition, and on the left in the Persian. That goes for every binding, and there's no setting for it. Its blank reads “Blank”, and never “added for sewing”.
- An album that was released while lone paintings were on the even page keeps them there, on every screen and in both spreadsheets. To print it the new way, make it a new album. One that wasn't yet released has them on the odd page, with its answers and its history as they were.
- A tab that was opened before lone paintings moved has to be reloaded before it can release or delete an album. One from before warnings named each answer has to be before it can undo an answer or withdraw an invitation.
- The master can give a one-page painting an opening to itself. It then faces a blank.
- Facing a blank is a placement like any other. Gaining a neighbor, or losing one, needs approval again.
- Any change to a painting's titles, painter or picture asks its painter again, and its neighbor's, even if it only mends a spelling. The master is warned first.
- An approval stands when its page number changes, or when the two paintings in its opening change sides.
- Nobody answers for a painter who has died or left. The album waits until their paintings are taken out, or given to another painter.
- There's no limit on how often a painter answers, since painters are invited and can be disabled.
- A release is final. A corrected printing is a new album.
- A request for a change holds up the release until its painter approves. It's closed if the placement changes, and the painter is asked afresh.
- A new order is a draft until the master saves it, so trying one out costs no approvals.
- From the press of “Save order” until the reply, the bar says that the order is being saved, Discard can't be pressed, and leaving the screen warns that it won't stop the save. A move made meanwhile, even back to the old order, stays as a draft. If the save is refused, the draft stays and can be discarded.
- If the page gives up on a save without learning what became of it, the bar says so. Discard stays off until the master saves again, or the saved order changes.
- A warning counts the answers that are on the master's screen. If the change would undo one that has been given since, even for a painting that the warning named, it's refused, and the next try warns afresh. Removing a painting takes its own answer with it, unnamed, however new that is.
- A draft order's warning dates from its last move. An answer that comes after that, and that the order would undo, stops “Save order” once, even if the bar has come to name its painting.
- A title or a name needs its English form. If it has no Persian form, the Persian edition uses the English. A form that has only spaces and characters that print as nothing, which are those that comparing names ignores, counts as empty. Such characters among visible ones are kept.
- A saved title or name that prints as nothing stays so, and can still be released, until its form is saved again. For a painting, that's any edit in its dialog. A blank English form then has to be filled in, and a blank Persian one is dropped, which asks the painters again as any new title does.
- The screens ignore a title's or a name's direction overrides, embeddings and isolates, and any direction mark before its first letter. One with no letter runs from left to right. The spreadsheets and the mail have the text as it's saved, and so does the field that edits it, which runs the way of its first letter.
- In the page list, a title comes before its painter's name in the direction that the app is being read in, in both editions' columns.
- People choose their own names, and a new one undoes no approval. A master may give a painting to another painter unasked.
- A name is refused, on the account screen and in an invitation, if either edition would print it as it does another person's. Invited and disabled people count. A refused invitation adds nobody and sends nothing.
- In comparing names, capitals and spaces are ignored, and so are zero-width non-joiners and the other characters that print as nothing. Arabic ي and ك count as Persian ی and ک, and an accent is the same however it was typed.
- People who already share a name can keep it, and can change its other form. Whoever gives it up can't have it back while the other has it. A master who is added by the server's settings starts as “The master”, even if that's taken.
- A name is free again once its owner changes it, or their invitation is withdrawn.
- A history entry has its author's name as it was at the time. One that was saved before names were kept shows its author's present name.
- If an edit changes a painting's painter, its entry says from whom to whom, by their names at the time, in place of “edited”.
- A released album keeps its painters' names as they were at the release.
- A painting can be listed under someone who hasn't yet accepted their invitation. That invitation can't then be withdrawn.
- Inviting someone again, before they've accepted, sends a new link and replaces both forms of their name with what's typed.
- Enable, “Make a master” and “Withdraw the invitation” are refused if that person has been enabled, disabled, promoted or demoted since the screen showed them, even if the account looks the same again, or the decision changed nothing. The master is told to look again. One who has seen that a person is disabled can withdraw their invitation, which frees the address. Disable and “Make a painter” work however old the screen is.
- An album holds up to 300 paintings.
- A picture is optional, and a sketch stands in for it. It's shrunk to 2,000 pixels, so it's for planning and not for the press. A two-page picture is split down its middle.
- If two pictures for one painting are uploading at once, the first to arrive is kept, and the other is refused.
- Painters are mailed only when a master sends reminders, and only if they still have something to answer. Each press sends its own mail, even if an earlier one is still held up.
- Every mail is in both languages, in its subject and its text, and gives its link once. An invitation's link lasts a week, a password link lasts an hour, and each mail says so.
- A closed request stays in the album's history, for its painter and the masters.
- Renaming an album undoes no approvals.
- On a phone, none of an album's links is alone on its row. A master's six are three and three. The five that a painter or a released album has are on one row, or three and two on a narrow phone.

## Binding and sheets
- An album is loose leaves, or sewn in gatherings of up to 1, 2, 3 or 4 sheets. It's loose leaves until a master changes that, and so is one that was saved before albums had bindings.
- The Binding dialog opens with the focus on the album's own binding.
- Before saving a binding, the master sees the pages, blanks and gatherings that each choice would give. Those counts are for the saved order, even while a draft is on the screen.
- A change of binding, a release or a deletion is refused if the binding isn't the one that the master saw, even if they chose the one that it now has.
- The history says from which binding to which. Saving the binding that an album already has adds no entry.
- Sewing keeps the openings, in their order. Each two-page painting takes the first middle of a gathering that it can.
- A gathering has from one sheet up to the binding's limit. The thicknesses are those that give the fewest pages. In a tie, they give the fewest blank openings before the last painting, then the thickest first gathering, then the thickest second, and so on. Both editions have the same gatherings and page numbers.
- The diagrams mark the page that each gathering begins on, its middle, and the blanks that were added for sewing. The page list and the spreadsheets call every blank “Blank”, and the counts include them all.
- Previous and Next, on a painting's opening, pass over wholly blank openings.
- Gatherings are numbered from the front of the book, and sheets from the outermost in each. A sheet's outside has its lowest and highest pages, and its inside has the other two. The even page is on the left in the English edition, and on the right in the Persian, whichever language the app is read in.
- The sheets' spreadsheet has a row for each side of each sheet, with its contents worded as in the page list. The English edition comes first, and rows go by gathering, then sheet, with the outside first.
- Sheets follows the saved order. Until the release, the screen says that it's a draft, and so does the name of its download. Loose leaves have no sheets, and no download of them.
