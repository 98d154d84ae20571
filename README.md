# An Album in Both Directions

This web app helps a painters' workshop plan a book of its paintings, called an album, that will be printed in two editions. The Persian edition opens from the right, and the English one from the left. The head of the workshop, called the master, lists the paintings and drags them into order. The app lays out both editions, and adds blank pages where they're needed to keep a painting that spans two pages whole. Each painter then approves the place of their own work, or asks for a change. Once everyone has agreed, the master releases the album, which makes it final, and downloads a spreadsheet for the printer. The app itself can be read in either language.

## A first album
Start the server from this folder. These settings add the first master, and have mail printed in the terminal instead of sent.

    ADMIN_EMAIL=master@example.com ADMIN_PASSWORD=a-long-password SMTP=log stet run

1. Open http://127.0.0.1:8080, and sign in with that email address and password.
2. Under People, invite a painter with the English name Reza and the email address reza@example.com. The terminal prints the invitation in the lines that say `mail:`, and its link has `/reset#` in it.
3. Under Albums, press “New album”, and begin one called Garden. Add three paintings by Reza: Rose and Lion, which take one page each, and Hunt, which takes two. Both editions are drawn as you go.
4. Open the invitation's link in a private window, so that the master stays signed in. Choose a password there, and sign in as reza@example.com. Open Garden, go to Approvals, and approve all three paintings.
5. Back in the master's window, press Release, and then “Release both editions”.
6. Go to “Page list”, and press “Download a spreadsheet”. You get released-pages.csv:

```
Page,Side in English,English edition,Side in Persian,Persian edition
1,Right,Title page,Left,Title page
2,Left,Rose · Reza,Right,Rose · Reza
3,Right,Lion · Reza,Left,Lion · Reza
4,Left,Left half of Hunt · Reza,Right,Right half of Hunt · Reza
5,Right,Right half of Hunt · Reza,Left,Left half of Hunt · Reza
6,Left,Colophon,Right,Colophon
```

Rose and Lion change sides in the Persian edition, but Hunt's left half is on the left in both. The colophon is the book's closing page.

That album is loose leaves. Before the release, “Binding…” can have it sewn in gatherings, which are groups of sheets that are folded one inside another. Sheets then has a second spreadsheet, which says what to print on each side of each sheet. NOTES.md has the rest of the rules.

## What's proved
These hold for every input. An opening is two facing pages, and an answer is a painter's approval or request for a change.

**The books**
- A two-page painting faces itself, with its left half on the left and its right half on the right, in both editions.
- Each edition has every painting once, in the master's order and in its own direction. In both, a painting has the same page numbers and faces the same thing, which is what its painter is asked about.
- A one-page painting faces a blank only if it's last, the next painting can't share its opening, or the master asked for that. It's then on the odd page, unless its album was released with such paintings on the even one.
- Sewing keeps the openings in their order, and adds blank ones only before a two-page painting or the colophon. The pages fill the gatherings exactly, and no gathering has more sheets than the binding allows.
- The sheets, folded and nested, make exactly the book that the diagrams are drawn from. Each two-page painting is across the inside of one sheet.

**Answers**
- An answer is accepted exactly when a master has listed the painting under that painter, it stands as they saw it, and the album isn't released. It's saved as they gave it, and changes no other answer.
- A painting has at most one answer, which is dropped as soon as it faces something else. Until its opening changes, nobody else can remove that answer, short of deleting the album.
- The warning that's worked out for a change to the paintings names just those whose answers would be lost. The server refuses a change that would undo any other answer, even a newer one for a painting that was named, apart from that of a painting that it removes.
- Only its painter or a master can open a request for a change. Its words make no difference to the album or the history that anyone else is sent, though timing isn't covered.

**Albums**
- Only a master changes an album's title, paintings or binding, releases it or deletes it.
- The screens are sent an album's title, paintings and binding as they're saved, and are told truly which paintings are approved, disputed or unanswered.
- A new order that's saved has the same paintings, in the order that was asked for. A change of binding undoes no answer.
- A release is accepted exactly when the album isn't released yet, is as the master saw it, and has paintings that are all approved where they are. What's released is what the master saw, including the painters' names.
- A released album is never deleted, and its title, paintings, pictures, binding, painters' names and answers never change.
- History entries and requests are saved under their real authors, and are never rewritten. They go when their album is deleted, and so do its pictures.

**People and titles**
- Nobody can take a name that counts as the same as another person's, apart from a master whom the settings add. No new title or name counts as blank in either edition.
- Enabling someone, making them a master or withdrawing their invitation is refused if they've been enabled, disabled, promoted or demoted since the master saw them.

The proofs don't cover the screens. They take Stet's store and sign-in on trust, and don't rule out a panic or a full disk. A released album's pages are worked out afresh each time, so no proof stops another version of the app from moving them.

## What's only tested
- Tests check what the screens draw and download, in both languages, including the diagrams, the counts, the warnings and the spreadsheets. They check that a form sends what the person saw and typed, and warns of the change that it then saves.
- Scripts in Chromium check which half of a picture each page shows, the size that a picture is saved at, and that titles and names are drawn whole. They don't look at a printout, a tab's title or the browser's own list for a select.
- Sewing is compared with trying every choice, to check that it gives the fewest pages and breaks ties as it should. That covers all albums of up to eight openings, and some longer ones.
- Tests check that a valid addition, edit, removal, new order or new title is accepted and does what was asked. They check that an edit or a picture from an out-of-date screen is refused, and that an old answer stays refused after its painting has moved.
- A draft order is saved under six kinds of network trouble, to check that it can't be discarded once it's sent, and that no later move is lost.
- Tests check which names count as the same, which characters count as blank, whose name a credit or a history entry gets, and which paintings say “Asked again”. They also check that the history gets the right entries.
- Tests check that outsiders see nothing, that a request's words reach the masters and leak by no other route, and that nothing lets a disabled person back in.
- Tests cover invitations, reminders and the mail, as well as races, lost replies and crashes.
- Four small stores that earlier builds wrote are opened, to check that their released albums keep their pages.
- Albums of 300 paintings are taken through the built server to their release.

Two more rules aren't proved, but are checked each time: that only a master sets someone else's name, and that a new painting's id is unused.

## Known limits
- **Everyone should reload after a deploy.** An open tab still runs the earlier version. It may have changes refused, or, with no warning, give the printer pages that differ from the released ones.
- After a master uploads a picture, their next Release or removal on that screen may be stopped once, as if someone else had changed it. Pressing again works.
- Names that only look alike count as different, such as “Reza” with a Cyrillic е or a full stop, علی with an Arabic ى, or a name in joined letter forms or behind a direction override.
- The app can't know who really painted what. A master can give a painting to themselves, even under a look-alike name, and then approve it over its painter's objection. The history records the handover.
- Inviting an address again before it has accepted renames that person, and so their credits, without asking and with no entry in the history.
- Approvals doesn't show that a painter is disabled or hasn't accepted. One who hasn't accepted is still sent reminders, which don't say how to get a password.
- A click outside “Ask for a change” throws away what was typed there.
- The page list's spreadsheet doesn't say which album it's for, in its name or its rows.
- A printout of Sheets can part a gathering from its heading.
- A few refusals are in English even when the app is read in Persian, such as “You don't have permission to do that.” No native speaker has reviewed the Persian.
- There's no limit on answers, so a painter with a script can fill the server's memory. “Putting it online” says what to do about that.

## Reading the code
The server is in src/, the page is in site/src/, and the layout that both use is in share/. Start with share/openings.stet, share/sewing.stet and share/editions.stet, which lay out the books, and share/sheets.stet, which puts their pages on sheets. src/album.stet says what happens to answers, src/state.stet leads to the rules that every change has to follow, and src/access.stet says who may see what. A file whose name ends in `_claims` has only proofs and their terms. AGENTS.md says what to keep in mind when you change something.

`stet prove` checks the proofs, and `stet test --scripts` runs the tests, which need Node 22.15 or later, Python 3 and Chromium. Run `stet accept` after changing a saved type.

The page uses Stet's sortable list, data table, zoomable picture, uploads, dialogs, menus and toasts. It leaves out tabs, since an album's screens are links with their own addresses; the combobox, since a plain select holds an atelier's painters; panes, since the list and its preview scroll together; and undo, since a draft order has Discard.

## Putting it online
Stet's pages are experimental.

For a hosting service, run `stet release --verify --target x86_64-linux-gnu` and then `stet deploy docker`, which adds a Dockerfile and out/backup. Ship everything in out/, and give it these settings. `stet doc DEPLOY BACKUPS` has the rest.
- HOST=0.0.0.0 serves other machines, and PORT is 8080 by default. HOSTS lists the names that people call it by, separated by commas, such as notes.example.com or a router's nas.lan or nas.fritz.box. The server refuses any other, apart from an address or a local name such as localhost.
- STET_BEHIND_PROXY=https says that a proxy in front of it handles TLS. With no proxy, as on a local network, set it to `none`. Passwords and cookies then travel unencrypted.
- DATA is the folder that it saves in, which has to be on a disk that lasts. After the first start, set DATA_THERE=1, so that it won't start empty if that disk is missing. Back it up with `out/backup --from FOLDER --to NEW_FOLDER`, and never with cp.
- ADMIN_EMAIL and ADMIN_PASSWORD add the first master. Use an address that's yours, since its mail can reset the password. If no master can sign in, a new address adds another.
- SMTP is the mail relay's HOST:PORT, and SMTP_LOGIN is user:password@HOST if it needs a login. MAIL_FROM is the sender's address, and SITE_URL is where a mail's links lead.

There's no limit on answers, and each stays in its album's history, in memory. So a painter with a script can take several MB of the server's memory a second, until nobody can save. Watch the server's memory. Disabling that painter stops the growth, but only deleting the album frees it, and a released album can't be deleted.
