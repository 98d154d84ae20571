# An Album in Both Directions

A page planner for a painting album that opens from the right in Persian and from the left in English. The master lists the paintings and drags them into order, and both editions are laid out side by side, with blanks where they're needed. A painting that faces a blank is on the odd page, except in an album that was released before that was so. An album is loose leaves, or is sewn in gatherings, with each two-page painting on one piece of paper. Painters approve the placement of their own work, or ask for a change. Once everyone has agreed, the master releases the album and downloads the printer's page list, and a sewn album's sheets. The app itself can be read in either language. NOTES.md has its rules.

    ADMIN_EMAIL=you@example.com ADMIN_PASSWORD=… SMTP=log stet run

Open the address that it prints, and sign in as that master. Invite painters under People. With `SMTP=log`, each invitation's link is printed instead of mailed. The server starts with no settings too, but then has nobody who can sign in.

`stet prove` checks the proofs, and `stet test --scripts` runs the tests, which need Node 22.15 or later, Python 3 and Chromium. Run `stet accept` after changing a saved type.

## What's proved
An opening is two facing pages. A painter's answer is an approval or a request for a change.

The pages of any album, in any binding (share/):
- A two-page painting faces itself, with its left half on the left and its right half on the right, in both editions.
- Each edition has every painting once, in the master's order and in its own direction. A painting faces the same thing in both, and has the same page numbers.
- A one-page painting faces a blank only if it's last, the next painting can't share its opening, or the master asked for that.
- Such a painting is on the odd page, or on the even one in an album that was released that way. Its blank isn't marked as added for sewing. Exchanging the two moves no other page, and changes no count of pages, blanks or gatherings.
- A painter is asked about the neighbor that their painting has in both editions, whatever the binding.

A sewn album (share/sewing.stet, share/sheets.stet):
- It has the same openings as loose leaves, in the same order, and adds wholly blank ones only before a two-page painting or the colophon.
- Its pages fill its gatherings exactly, and each gathering has from one sheet up to the binding's limit. That these thicknesses give the fewest pages is only tested.
- Each two-page painting is at the middle of a gathering, across the inside of one sheet, with each half on its own side in both editions. No middle is blank while a painting is still to come.
- The sheets, folded and nested, make exactly the book that the diagrams are drawn from, with every page once. The even page is on the left in English, and on the right in Persian.

Whatever anyone asks of the server (src/state.stet, whose rules are also checked at every save):
- Only a painting's own painter can answer for it. That's whoever a master has listed it under.
- A painting has at most one answer, which is dropped as soon as it faces something else. While its opening stays as it is, nobody else can remove the answer, short of deleting the album. Each new answer has a higher revision than the painting's earlier ones, so it can't pass for one of them.
- Only a master changes an album's title, paintings or binding, releases it or deletes it.
- An album is released only if it has paintings and each is approved where it is. So neither edition has a painting opposite something that its painter didn't approve.
- A released album is never deleted, and its title, paintings, pictures, binding, painters' names and answers never change. Its pages are worked out from those each time, so this doesn't stop another version of the app from moving them.
- A painting's picture is kept for as long as the painting has it.
- No two of an album's paintings have the same id. That a new painting's id is unused is checked each time, and not proved.
- History entries and requests are saved under their real authors, and an entry has its author's name at the time. They're never rewritten. They go when their album is deleted, and so do its pictures.
- No new title or name is only spaces and characters that print as nothing, in either edition. One that an earlier build saved can stay. Which characters those are, and that such a Persian form gives way to the English and isn't refused, is only tested.
- Nobody can take a name that another person has in either edition, apart from a master whom the settings add. A name is refused as taken for no other reason. Which names count as the same is only tested (src/names.stet).

For particular actions (src/ and share/forecast.stet):
- **Looking at an album.** The screens are sent its saved title, paintings and binding, and which page its lone paintings go on. Each painting is called approved, disputed or unanswered just as it's saved. Which of the unanswered ones say “Asked again” is only tested.
- **Answering.** An answer is accepted exactly when the painting is the painter's own, it stands as they saw it, and the album isn't released. It's saved as they gave it, and changes no other answer. One that was sent from an earlier screen can't then replace it. That this stays so after the painting is moved is only tested.
- **Changing the paintings.** The warning names just the paintings whose answers would be lost, and the preview shows the answers that would be left. A change is refused if it would undo any other answer, even a newer one for a painting that was named, apart from that of a painting that it removes. That each form warns about the change that it then saves, and sends just the answers that it warned of, is only tested.
- **Reordering.** What's saved is the same paintings, in the order that was asked for. That a valid order is accepted is only tested.
- **Changing the binding.** It's accepted exactly when the album has the binding that the master saw, and isn't released. Every answer stands, and the history says from which binding to which.
- **Releasing.** It's accepted exactly when the album is as the master saw it, has paintings, is all approved and isn't released yet. What's released is what they saw: the title, the paintings, the binding, the painters' names and the page for lone paintings.
- **Reading the history.** An entry is sent as it was saved, so a new name changes none that has its author's. Giving a painting to another painter adds an entry with both names. That other actions add the right entries, and that the list leaves none out, is only tested.
- **Reading a request.** Only its painter or a master can open it. Its words make no difference to the album or the history that anyone else is sent (src/privacy.stet). Timing isn't covered. The other routes, and that a master is shown the right words, are only tested.
- **Managing people.** Enable, “Make a master” and withdrawing an invitation are refused if the person has been enabled, disabled, promoted or demoted since the master saw them. Disable and “Make a painter” have no such check. Nothing else does those four things to an account. The app removes an account only by a withdrawal. A master who has seen that it's disabled can withdraw it, and its address can then be invited afresh.

All these proofs stop in the same places:
- They don't cover the screens. What a screen draws or downloads, and that it sends what the person saw and typed, is only tested. A tab that was opened before a deploy still runs the earlier version.
- Looking up a person's name, for a credit or a history entry, is only tested.
- They take Stet's store and sign-in on trust, and don't rule out a panic or a full disk.

## What's only tested
- All that the page draws, including the diagrams and their marks for gatherings, the counts of pages and blanks, the wording of warnings, the page list, and the sheets with their spreadsheet. That includes each screen's putting a lone painting on the page that the plan asks for, the Binding dialog's focus, and the rows of links on a phone.
- That sewing gives the fewest pages, and breaks ties as it should. It's checked against trying every choice, on all albums of up to eight openings and on some longer ones.
- That an album of 300 two-page paintings can be sewn, rearranged, released and downloaded, on the built server (test/sewn_album.py). In an album that large, the preview follows a drop in about a third of a second or less, which was measured by hand.
- Which half of a picture each page shows. A script uploads a red and blue one, and reads the pixels of both editions on each screen, in both languages. A scene does the like for the sketches. No test looks at a printout.
- That titles and names are drawn whole. A script measures where each character is, on the screens, in dialogs and in notices, in both languages (test/titles_on_screen.py). It doesn't measure a tab's title or the browser's own list for a select.
- That an order can't be discarded once it has been sent, and that no later move is lost, under six kinds of network trouble (src/saving_order.tests).
- That the Persian wording has left and right, and the two editions, the right way round.
- That adding, editing, removing and renaming succeed and do what was asked, and that an edit or a picture from an out-of-date screen is refused.
- The counts on the shelf, what each history entry says, races, lost replies, crashes, reminders, and that outsiders see nothing.
- That a refused invitation adds nobody and sends nothing, and that an invitation, a mailed link or a restart lets nobody back in while their account is disabled.
- The mail's wording, and how long its links last.
- That an earlier build's data opens, and that the albums it released keep their pages, on four small stores that such builds wrote (src/old_data.tests).
- That only a master can set someone else's name, which is also checked on every write.

The app can't tell every look-alike name: “Reza” with a Cyrillic е, or with a full stop after it, counts as another name. Nor can it know who really painted what. A master says that, and who is invited, so one can still credit a painting to the wrong account, though the history shows it. No native speaker has reviewed the Persian in site/catalogs/fa.json or in the mail.

## Reading the code
Start with share/openings.stet, share/sewing.stet and share/editions.stet, which lay out the books for both the server and the page, and share/sheets.stet, which puts their pages on sheets. src/album.stet has what happens to answers, src/album_rules.stet the rules, src/album_claims.stet the terms that the claims use, src/names.stet which names count as the same, and src/access.stet who may see what. The screens are in site/src/, each with its own table of wording, and site/src/direction.stet keeps titles and names whole on them.

The page uses Stet's sortable list, data table, zoomable picture, uploads, dialogs, menus and toasts. It leaves out tabs, since an album's screens are links with their own addresses; the combobox, since a plain select holds an atelier's painters; panes, since the list and its preview scroll together; and undo, since a draft order has Discard.

## Putting it online
Stet's pages are experimental.

For a hosting service, run `stet release --verify --target x86_64-linux-gnu` and then `stet deploy docker`, which adds a Dockerfile and out/backup. Ship everything in out/, and give it these settings. `stet doc DEPLOY BACKUPS` has the rest.
- HOST=0.0.0.0 serves other machines, and PORT is 8080 by default. HOSTS lists the names that people call it by, separated by commas, such as notes.example.com or a router's nas.lan or nas.fritz.box. The server refuses any other, apart from an address or a local name such as localhost.
- STET_BEHIND_PROXY=https says that a proxy in front of it handles TLS. With no proxy, as on a local network, set it to `none`. Passwords and cookies then travel unencrypted.
- DATA is the folder that it saves in, which has to be on a disk that lasts. After the first start, set DATA_THERE=1, so that it won't start empty if that disk is missing. Back it up with `out/backup --from FOLDER --to NEW_FOLDER`, and never with cp.
- ADMIN_EMAIL and ADMIN_PASSWORD add the first master. Use an address that's yours, since its mail can reset the password. If no master can sign in, a new address adds another.
- SMTP is the mail relay's HOST:PORT, and SMTP_LOGIN is user:password@HOST if it needs a login. MAIL_FROM is the sender's address, and SITE_URL is where a mail's links lead.

There's no limit on answers, and each stays in its album's history, in memory. So a painter with a script can take several MB of the server's memory a second, until nobody can save. Watch the server's memory. Disabling that painter stops the growth, but only deleting the album frees it, and a released album can't be deleted.
