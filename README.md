# Pages Held Up

A status board for a journal's issues. One article of uncertain length keeps all those behind it from getting final page numbers. The board shows how far numbering can go, which article is blocking it, how many finished articles wait behind, and what moving it to the end would free. Pages run on through a volume, and each volume has a screen with the same figures for all of its issues.

- **Production editors** report each article's stage and page count, and say when that's firm. Their desk puts the articles that block a volume first.
- **The managing editor** sets up issues, drags articles into order, and releases page numbers from the front, after a preview. Only a volume's first page is typed, and each issue follows on from the lower numbers. An issue's first release waits until those are fully released, and then closes them. A volume's blocker can be held over to the next issue, after a preview. An article that was removed is listed under the running order, and can be put back as it was, unless its issue is closed or its manuscript ID has been taken. It goes last if the one that followed it has been released.
- **Viewers** follow along. Everyone sees changes as they happen, along with each issue's history and its contents, which download as CSV.

Two limits keep a paper from being entered twice, and a person from passing as another:
- **A manuscript ID** has up to 30 characters, from A to Z, a to z, 0 to 9, hyphens, full stops, slashes and underscores. Spaces at either end are dropped. An ID that was saved before this limit stays, and its article can still be edited, moved and released. A new ID that only looks like such an old one isn't caught.
- **A person's name** can't be one that another account has, ignoring case and spaces at either end. Names that only look alike, such as "Pia" with a Cyrillic "а", aren't caught.

Two more are about pages:
- **An issue that would start after page 999,999** is on hold.
- **A volume that an older build saved** may have an issue with a release while a lower number isn't fully released. Until it is, that volume has no figures of its own, on its screen, its boards or a desk, and nothing in it can be held over. Its pages still follow on, and each board keeps its own figures. And if such a volume's issues were released with their pages out of order, its figures don't foresee a release that's refused for pages that another issue has.

## Starting it

    ADMIN_EMAIL=you@example.com ADMIN_PASSWORD=a-long-password stet run --watch

Open http://127.0.0.1:8081 and sign in with those, as the managing editor. Press "Load sample issues" to try it, though not on data that you mean to keep, since the sample stays. Invite the others from People. Nobody can join without an invitation. `stet run` prints the mail that it would send, and needs Node 22.15 or later.

To check a change, run `stet prove --thorough` and `stet test --thorough --scripts`. If it changes a saved type, run `stet accept` too.

## What's proved, and what's only tested
[NOTES.md](NOTES.md) has the rules in full, and what the spec leaves open.

### Proved for every change that the server can make
These cover any mutation that's added later.
- An issue's released pages run on from its first page with no gap or overlap, and each article gets just as many as its count.
- A released article's count is firm, and so is every earlier one.
- A released article keeps its manuscript ID, issue, place, length and pages. Its title and authors can still be edited.
- An issue has its first release only once every lower-numbered issue of its volume is fully released, and starts on the page after their last. From then on no issue takes a lower number, and the issues that have one never grow. So a volume's released pages run on in the order of its issues, with no gap or overlap, unless an older build had already broken that. For the sample's issues, the start is checked as each is added.
- No page of a volume is released twice, in one issue or in two. For the sample's issues, which start out with released pages, that's checked as each is added.
- Each count has a revision number, which never falls, and rises whenever the count or its firmness changes, even as the article moves to another issue. That's how a release can tell that a count has changed since its preview, even if it was changed back.
- An article joins a list of removed articles just as it was in its issue, and isn't edited there. It only leaves the list by going back into that issue with the same details, report and revision, or when the issue is deleted.
- Only a managing editor changes an issue, its list of removed articles or a volume's first page, except that a production editor reports on articles that are theirs or nobody's. Only a managing editor sets someone else's name.
- Nobody is given a name that another account has, ignoring case and spaces at either end.
- Each change to an issue adds a line to its history under that person's account, and no line is edited or removed. What the line says is only tested.

### Proved of what each mutation saves
Each of these also leaves every other issue as it was saved, though a later issue's provisional pages may shift. Of these, only a release gives out pages, and only editing an issue changes its volume or number. The compiler lets only a release and the sample use `Issue.release`.

That a report, an edit or a new issue saves what was typed is only tested. That includes a volume's first page, which all its page numbers rest on.
- A release gives out exactly the pages in its preview, in the volume and issue that the preview names. It's refused unless those articles are next in order, with the same manuscript IDs, and with counts that haven't changed since. A first release starts on the page that the issue's board gives.
- A move puts the article just before the one that was named, or last, and the others keep their order.
- Moving the blocker puts it last, and the others keep their order. It's only done if its preview is still right.
- A move between issues takes the article out of one and puts it last in the other, unchanged. No article is lost or repeated. It's refused if the receiving issue no longer has the volume and number that the page sent.
- Holding over is such a move, of the volume's blocker to its next issue. Numbering then goes further by just the articles that its preview listed, on the pages that it listed, and stops at the article that it named. That it's refused if the next issue has been renumbered is only tested.
- A report changes only that article's report and revision, and an edit only its details.
- A new or changed manuscript ID has passed the check on its characters. That the check allows just those that are listed above is only tested.
- Adding or removing an article leaves the others as they were. Editing an issue leaves its articles alone, and only an empty issue is deleted. That drops its list of removed articles, and no other.
- Removing an article lists it, and notes which one followed it. Putting it back takes it off the list and adds it once, just before that one, or last if that one is released or gone. The others keep their order.
- An article is only removed, held over or sent to another issue if its details and report are still those that were shown. An issue is only deleted if its volume, number and press date are. Its list of removed articles isn't compared.

### Proved of an issue's board, as the server sends it
- An issue without a release starts just after the highest page of the lower numbers, estimates included, or on the volume's first page if they have none. One with a release keeps its start.
- Its rows are the issue's articles in order. Their pages run on from the first page, and a released row has the pages that were released.
- The blocker is the first article whose count isn't firm. The figures for waiting and finished articles are the numbers of firm and of finished ones behind it, and agree with the rows.
- The preview of moving the blocker comes true. After the move, numbering goes further by just the articles that it listed, on the pages that it listed, and stops at the next blocker that it named. In an issue that's on hold, those articles still have to wait.
- It says that the issue is closed just if it is. That the question before a removal then calls it final is only tested.
- What it offers for release is just the rows that are ready, with the manuscript IDs and pages that those show. In a volume that an older build saved, a release can still be refused for pages that another issue has.
- No row is ready while the issue's first release has to wait for an earlier issue, or would start after page 999,999. The board then gives one of those two reasons, and never gives them otherwise. Which it gives, and which issue it names, is only tested. So is that nothing else puts an issue on hold, apart from an overlap in an older build's volume.

### Proved of a volume's figures, as the server works them out
Numbering stops at the first count that isn't firm, at an empty issue, or at an issue that would start after page 999,999. That it stops at an empty issue is only tested. So is that releasing issue after issue really gets as far as they say.
- The page that numbering can go to is the highest page before it stops.
- Each issue's figures count its firm and its finished articles behind that point. The screen adds them up, which is only tested.
- The blocker is the first count that isn't firm, unless an empty issue with articles after it comes sooner.
- Holding over has a preview whenever an article blocks the volume, isn't alone in its issue, and has a next issue to go to. That the screens are sent that preview is only tested.
- The figures and that preview are only left out if an older build let an issue have a release before the lower numbers were fully released.

### Where the proofs stop
- They trust Stet's store and sign-in, and that a new article never gets an id that has been used before. They say nothing of a call that panics, which saves nothing.
- They're about this program's changes. Rows that another release saved are checked at the start, for gaps within an issue, overlaps, released counts that aren't firm, and an article that's twice in one issue. A gap between issues, an ID with other characters or a name that two people share doesn't stop it.
- That no issue lists an article twice is checked whenever one joins it, and proved of the other changes. That none is in two issues, or joins one while it's listed as removed, is checked on every change, whichever mutation makes it.
- It's also checked on every change that a volume's first page stays, unless its lowest issue has no release and gets a line in its history.
- The proofs mostly say what a change does if it's saved. An issue's own rules are also proved to accept each move, report, removal, putting back and release that they should. That the server doesn't refuse one of those, or holding over, for some other reason is only tested.

### Only tested
- Everything that the page shows and sends, the desk and what it says that a firm count frees, the list of issues, and the strip of pages in a move's preview.
- That an open dialog keeps to the article and the issue that were chosen, whatever changes meanwhile.
- Which removed articles a board is sent, that the latest is first, and the reason that's given when one can't be put back.
- When a first page has to be typed or is refused, and that an open form can still be saved after its issue's pages have shifted.
- That manuscript IDs and issue numbers aren't repeated.
- The warnings about a gap between two issues, the hold on an issue that would overlap a later one, and which issue a refusal or a preview names as closing or closed.
- That a release can be built, and that a restored backup has all that had been saved. Nothing tests building or running the container.
- Accounts, that visitors and people who have left see nothing, and that only managing editors see email addresses.

The tests compare the server with a plain model of three issues, in which four people add, report on, reassign, move, transfer, hold over, remove, put back and release articles, and change manuscript IDs, volumes, numbers and first pages. A move's preview is compared with it through the page too. They also cover volumes that an older build saved, out-of-date screens, races, lost replies, crashes and issues of 300 articles.

## Reading the code
Start with src/issue.stet, src/numbering.stet, src/volumes.stet and src/volume_numbering.stet, which have the rules about pages. src/state.stet has the rules for every change, and src/access.stet says who may do what. The other files in src/ export what the screens in site/src/ call. src/proofs/ has lemmas, which never run. src/backup/ is the backup tool. src/office.tests sets up the tests' scenes, and src/model.tests is the plain model.

Every account may read every issue, so rows have no owner and aren't `Private`. Instead, the tables of issues, removed articles and history are private to the state's module, and reading them takes a signed-in user.

The page uses Stet's look, data table, sortable list, dialogs, menus, tabs, toasts, tooltips and icons. The running order isn't a data table, since a table's rows can't be dragged, and nor are a volume's issues, since each is a strip of pages. Removed articles are a plain list, like the history, since they're few and have one fixed order. Editors are chosen from a plain select and not a combobox, since a journal has only a few.

## Putting it online
Stet's pages are experimental.

Back the data up before you upgrade from a build that had no list of removed articles. That build won't start on what this one has saved.

For a hosting service, run `stet release --verify --target x86_64-linux-gnu`. That writes the server, out/main, and the backup tool, out/backup. Without Stet's extra tools it ends with "passed, but not verified", and the release is complete all the same. Don't run `stet deploy`, which needs those tools too.

Ship everything in out/, or build a container of it from the Dockerfile here, with `docker build -t pages-held-up .`. That has the programs in /app, sets HOST, PORT and DATA, and needs a volume at /disk that its user, app, can write. Give the server these settings.
- HOST=0.0.0.0 serves other machines, and PORT is 8080 by default. HOSTS lists the names that people call it by, separated by commas, such as notes.example.com or a router's nas.lan or nas.fritz.box. The server refuses any other, apart from an address or a local name such as localhost.
- STET_BEHIND_PROXY=https says that a proxy in front of it handles TLS. With no proxy, as on a local network, set it to `none`. Passwords and cookies then travel unencrypted.
- DATA is the folder that it saves in, which has to be on a disk that lasts. After the first start, set DATA_THERE=1, so that it won't start empty if that disk is missing.
- ADMIN_EMAIL and ADMIN_PASSWORD add a managing editor. Use an address that's yours, since its mail can reset the password. If none can sign in, a new address adds another. Managing editors can demote or disable each other.
- SMTP is the mail relay's HOST:PORT, and SMTP_LOGIN is user:password@HOST if it needs a login. MAIL_FROM is the sender's address, and SITE_URL is where a mail's links lead.

### Backing up
Run `out/backup --from FOLDER --to NEW_FOLDER`, where FOLDER is the server's DATA, as a user who can read that. The server can keep running. The backup has all that had been saved when it began, accounts included, and NEW_FOLDER appears only once it's whole. Never copy DATA with cp, which can catch the server halfway through a change to its files.

A finished backup can be copied in any way. Keep it on another machine, and keep it private, since it has email addresses and passwords' hashes. The server doesn't know of these backups, so set BACKUP_SENT=none to stop it warning that there are none.

### Restoring a backup
1. Stop the server.
2. Run `out/backup --from BACKUP --to NEW_FOLDER`, as the user that the server runs as. It refuses a backup that's damaged or cut short, and never writes over a folder.
3. Start the server with DATA=NEW_FOLDER and DATA_THERE=1. Use the release that was running when the backup was taken, or a later one.

All that was saved after the backup is lost. So check for pages that had been released since, which the board will offer again. Accounts, passwords and sign-ins go back too, so disable again anyone who has left since.
