# Pages Held Up

This is a status board for the people who put a journal's issues together. An article can't get its final page numbers until the length of every article before it is known, so one article of uncertain length holds up all those behind it. The board shows how far numbering can go, which article is blocking it, how many finished articles wait behind, and what moving it to the end would free.

It uses a few words in a special way.
- A page count is **firm** once its editor says that it won't change. Until then it's an estimate, and page numbers that rest on it are marked with a "~".
- The **blocker** is the first article in the running order whose count isn't firm.
- To **release** articles is to give them their final page numbers, from the front of the issue. It can't be undone, and a released article can't be moved or resized.
- To **hold over** a blocker is to send it to the end of the next issue.
- Pages run on through a volume, so an issue is **on hold** until the lower numbers are fully released. Its first release then **closes** those to new articles.

## Starting it
You need Stet, and Node 22.15 or later. Run this in the project's folder:

    ADMIN_EMAIL=you@example.com ADMIN_PASSWORD=a-long-password stet run --watch

Open http://127.0.0.1:8081 and sign in with that address and password. You're now the managing editor.

## An example
The sample stays for good, so don't load it into data that you mean to keep.

1. **Load the sample.** Press "Load sample issues", and open "Vol. 1, No. 3". Two of its articles are released, on pages 213–226, and two more are ready.
2. **Find the blocker.** The board says that numbering can go to "Page 240". It's held up by JC-0398, which is "About 26 pages" on ~241–266, and "5 finished articles" wait behind it.
3. **Preview its move.** Press "Preview the move". The dialog says "That frees 3 articles, and numbering can go to page 267. The next to block would be JC-0440." It lists JC-0427 on 241–249, JC-0431 on 250–254 and JC-0434 on 255–267. Beside that is the preview of holding it over to No. 4.
4. **Move it.** Press "Move it to the end". JC-0398 is now last, on ~288–313, and numbering can go to "Page 267".
5. **Release the pages.** Press "Preview release", which lists five articles, and then "Release pages 227–267". The board says "7 released, 0 ready to release", and the Contents tab lists those seven.

If an editor changes one of those five counts while you're looking at the preview, the release is refused and says why.

## Who does what
Nobody can join without an invitation, so invite the others from the People screen. `stet run` prints the mail that it would send.
- **Production editors** report each article's stage and page count, and say when that's firm. Their desk puts the articles that block a volume first.
- **The managing editor** sets up issues, adds articles, drags them into order and releases pages. They can also hold a blocker over, move an article to another issue, or remove one and put it back. They only type a volume's first page, and each issue follows on from there.
- **Viewers** follow along. Everyone sees changes as they happen, each issue's history, and its contents, which download as CSV. Each volume has a screen with the same figures for all of its issues.

[NOTES.md](NOTES.md) has the rules in full.

## What's proved
These are proved of every change that the server can make, including any that's added later. The sample's pages start out released, so those are checked as it's loaded instead.
- An issue's released pages run on with no gap or overlap, and each article gets just as many as its count. That count is firm, and so is every earlier one.
- A released article keeps its manuscript ID, issue, place, length and pages.
- No page of a volume is released twice. A volume's released pages run on in the order of its issues, unless an older build had already broken that.
- A removed article is kept just as it was, until it's put back unchanged or its issue is deleted.
- Only a managing editor changes an issue or a volume's first page, except that a production editor reports on articles that are theirs or nobody's. Only a managing editor sets someone else's name, and nobody is given another account's.
- Each change to an issue adds a line to its history under that person's account, and no line is edited or removed.

These are proved of what today's server saves and sends.
- A release gives out exactly the pages in its preview. It's refused if those articles are no longer next in order, or their manuscript IDs or counts have changed, even if a count was changed back.
- A move puts the article in the place that was named, and the others keep their order. Adding, editing, reporting on, removing or putting back an article leaves the others as they were. An article only leaves its issue if its details and report are those that were shown, and only an empty issue is deleted.
- Moving the blocker to the end, or holding it over, frees just the articles that its preview listed, on the pages that it listed. In an issue that's on hold, they still have to wait their turn.
- A board has its issue's articles in order, on pages that follow on from the lower numbers. It names the right blocker, counts what waits behind it, and offers just the ready articles for release.
- A volume's figures name the right blocker, give the last page before numbering stops, and count what waits behind that in each issue.

The proofs trust Stet's store and sign-in, and that an id is never used twice. They're about changes that are saved, and a call that panics saves nothing.

Some rules are checked as the server runs, and aren't proved. Every change is checked to leave no article twice in an issue, in two issues, or both in an issue and removed, and to alter a volume's first page only by an edit of its lowest issue. Rows that another build saved are checked at the start, though a gap between issues doesn't stop it.

## What's only tested
Tests check each of these, and no proof does.
- The page shows and sends the right things, and an open dialog keeps to the article and the issue that were chosen.
- The desk, the list of issues, the list of removed articles, a volume's totals and the warnings about gaps are right. So is the wording of the history, of refusals and of the reason for a hold.
- A report, an edit or a new issue saves what was typed. That includes a volume's first page, which all its page numbers rest on.
- The server accepts every change that it should, and releasing issue after issue really gets as far as a volume's screen says.
- Numbering stops at an empty issue, an overlap in an older build's volume puts an issue on hold, and holding over is refused if the next issue has been renumbered.
- A manuscript ID has only the characters that are listed below, and IDs and issue numbers aren't repeated.
- Accounts work, visitors and people who have left see nothing, and only managing editors see email addresses.
- The app can be built for hosting, and a restored backup has all that had been saved.

The tests compare the server with a plain model, in which four people work on three issues. They also cover what older builds saved, out-of-date screens, races, lost replies, crashes and issues of 300 articles.

## Limits
- **A manuscript ID** has up to 30 characters, from A to Z, a to z, 0 to 9, hyphens, full stops, slashes and underscores. White space at either end is dropped before they're counted. An ID that was saved before this limit stays, and its article can still be edited, moved and released. A new ID that only looks like such an old one isn't caught.
- **A person's name** can't be one that another account has, ignoring case and spaces at either end. Names that only look alike, such as "Pia" with a Cyrillic "а", aren't caught.
- **An issue that would start after page 999,999** is on hold.
- **A volume that an older build saved** may have an issue with a release while a lower number isn't fully released. Until it is, that volume has no figures of its own, on its screen, its boards or a desk, and nothing in it can be held over. Its pages still follow on, and each board keeps its own figures. If such a volume's pages were released out of order, its boards and figures may offer pages that another issue has, and that release is refused.

## Putting it online
Stet's pages are experimental.

Back the data up before you upgrade from a build that had no list of removed articles. That build won't start on what this one has saved.

For a hosting service, run `stet release --verify --target x86_64-linux-gnu`. That command makes a build, and has nothing to do with releasing pages. It writes the server, out/main, and the backup tool, out/backup. Without Stet's extra tools it ends with "passed, but not verified", and the build is complete all the same. Don't run `stet deploy`, which needs those tools too.

Ship everything in out/, or build a container of it from the Dockerfile here, with `docker build -t pages-held-up .`. That has the programs in /app, sets HOST, PORT and DATA, and needs a volume at /disk that its user, app, can write. **The container is untested:** nothing here has built or run it.

Give the server these settings.
- HOST=0.0.0.0 serves other machines, and PORT is 8080 by default. HOSTS lists the names that people call it by, separated by commas, such as notes.example.com or a router's nas.lan or nas.fritz.box. The server refuses any other, apart from an address or a local name such as localhost.
- STET_BEHIND_PROXY=https says that a proxy in front of it handles TLS. With no proxy, as on a local network, set it to `none`. Passwords and cookies then travel unencrypted.
- DATA is the folder that it saves in, which has to be on a disk that lasts. After the first start, set DATA_THERE=1, so that it won't start empty if that disk is missing.
- ADMIN_EMAIL and ADMIN_PASSWORD add a managing editor. Use an address that's yours, since its mail can reset the password. If none can sign in, a new address adds another. Managing editors can demote or disable each other.
- SMTP is the mail relay's HOST:PORT, and SMTP_LOGIN is user:password@HOST if it needs a login. MAIL_FROM is the sender's address, and SITE_URL is where a mail's links lead.

### Backing up
Run `out/backup --from FOLDER --to NEW_FOLDER`, where FOLDER is the server's DATA, as a user who can read that. The server can keep running. The backup has all that had been saved when it began, accounts included, and NEW_FOLDER appears only once it's whole. Never copy DATA with cp, which can catch the server halfway through a change to its files.

A finished backup can be copied in any way. Keep it on another machine, and keep it private, since it has email addresses and passwords' hashes. The server doesn't know of these backups, so set BACKUP_SENT=none to stop it warning that there are none.

### Restoring a backup
1. Stop the server.
2. Run `out/backup --from BACKUP --to NEW_FOLDER`, as the user that the server runs as. It refuses a backup that's damaged or cut short, and never writes over a folder.
3. Start the server with DATA=NEW_FOLDER and DATA_THERE=1. Use the build that was running when the backup was taken, or a later one.

All that was saved after the backup is lost. So check for pages that had been released since, which the board will offer again. Accounts, passwords and sign-ins go back too, so disable again anyone who has left since.

## Reading and changing the code
The server is in src/, and the page is in site/src/.
- Start with src/issue.stet, src/numbering.stet, src/volumes.stet and src/volume_numbering.stet, which have the rules about pages.
- src/state.stet has the tables, and lists the rules for every change by whether they're proved. Its parts are in src/state/, and src/access.stet says who may do what.
- Most other files in src/ export what the screens call. src/proofs/ has lemmas, which never run, and src/backup/ is the backup tool.
- src/office.tests has the helpers for the tests' scenes, and src/model.tests is the plain model.

To check a change, run `stet prove --thorough` and `stet test --thorough --scripts`. If it changes a saved type, run `stet accept` too. [AGENTS.md](AGENTS.md) has the project's habits.

Every account may read every issue, so rows have no owner and aren't `Private`. Instead, the tables of issues, removed articles and history are private to the state's module, and reading them takes a signed-in user.

The page uses Stet's look, data table, sortable list, dialogs, menus, tabs, toasts, tooltips and icons. The running order isn't a data table, since a table's rows can't be dragged, and nor are a volume's issues, since each is a strip of pages. Removed articles are a plain list, like the history, since they're few and have one fixed order. Editors are chosen from a plain select and not a combobox, since a journal has only a few.
