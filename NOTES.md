# Notes

## Open questions
- **Does a corrected title make a different painting?** The app can't tell a mended spelling from one painting put in another's place. So any change to a painting's titles, painter or picture asks its painter again, and its neighbor's. The master is warned first.
- **Does a painter approve a neighbor, or a page number?** The brief names only the neighbor. So an approval stands when its opening moves, or when the two paintings in it change sides, as they do between the editions anyway.
- **Can a release be taken back?** The brief doesn't say, so it can't. A corrected printing is a new album.
- **What if a painter can't answer, having died or left?** Nobody may answer for them, so the album waits until their paintings are taken out.

## Rules that must always hold
1. A two-page painting always faces itself. Its left half is on the left and its right half on the right, in both editions.
2. Both editions have every painting once, in the master's order. The Persian one runs from right to left, and the English one from left to right.
3. A painting faces the same thing in both editions.
4. A page is left blank only where no painting can go on it.
5. Only a painting's own painter can approve its placement, or ask for a change. The master can't answer for anyone else.
6. A painting that's given a different facing neighbor has to be approved again, even if the old neighbor later comes back.
7. Nobody but its painter can take an answer away while the placement stays as it is.
8. Only the master begins, names, fills, orders, releases or deletes an album.
9. An album is released only when it has paintings, and every one of them is approved where it now is.
10. A released album never changes, and is never deleted.
11. Only the masters and the painter who wrote it can read a request for a change.
12. Nobody outside the atelier sees anything.
13. An album's paintings have different ids, and each has at most one answer.
14. A picture is never replaced or removed while a painting has it. A new picture gets a new id.
15. The screens show each painting's answer as it's saved, and the master is warned of just the answers that a change would undo.
16. An album's history and its requests are never rewritten. They go when it's deleted, and so do its pictures.

## Who may do what
- **A visitor** can sign in, or choose a password by a mailed link. Nobody joins without an invitation.
- **A painter** sees every album, both its editions, its history and who has answered. They answer for their own paintings, and can change an answer until the release. They can change their own name and password.
- **A master** can do all that, and may have paintings too. They plan and release albums, read requests for changes, see email addresses, and invite, promote and disable people. Any master can demote or disable another.

## Other rules
- Page 1 is the title page, the last page is the colophon, and each faces the inside of a cover. The paintings begin on page 2.
- A blank comes after the painting that it faces, in reading order.
- The master can give a one-page painting an opening to itself. It then faces a blank.
- Facing a blank is a placement like any other. Gaining a neighbor, or losing one, needs approval again.
- A request for a change holds up the release until its painter approves. It's closed if the placement changes, and the painter is asked afresh.
- A new order is a draft until the master saves it, so trying one out costs no approvals.
- A warning counts the answers that are on the master's screen. One that arrives after the warning can be undone without being named in it, and the history then lists it.
- A title or a name needs its English form. If it has no Persian form, the Persian edition uses the English.
- A released album keeps its painters' names as they were at the release.
- A painting can be listed under someone who hasn't yet accepted their invitation. That invitation can't then be withdrawn.
- An album holds up to 300 paintings.
- A picture is optional, and a sketch stands in for it. It's shrunk to 2,000 pixels, so it's for planning and not for the press. A two-page picture is split down its middle.
- Painters are mailed only when a master sends reminders, and only if they still have something to answer.
- A closed request stays in the album's history, for its painter and the masters.
- Renaming an album undoes no approvals.
