# Pages Held Up

A status board for a journal's issues. One article of uncertain length keeps all those behind it from getting final page numbers. The board shows how far numbering can go, which article is blocking it, how many finished articles wait behind, and what moving it to the end would free.

- **Production editors** report each article's stage and page count, and say when that's firm. Their desk puts the articles that block an issue first.
- **The managing editor** sets up issues, drags articles into order, and releases page numbers from the front, after a preview.
- **Viewers** follow along. Everyone sees changes as they happen, along with each issue's history and its contents, which download as CSV.

## Starting it

    ADMIN_EMAIL=you@example.com ADMIN_PASSWORD=a-long-password stet run --watch

Open http://127.0.0.1:8081 and sign in with those, as the managing editor. Press "Load sample issues" to try it, and invite the others from People. Nobody can join without an invitation. `stet run` prints the mail that it would send, and needs Node 22.15 or later.

To check a change, run `stet prove --thorough` and `stet test --thorough --scripts`. If it changes a saved type, run `stet accept` too.

## What's proved, and what's only tested
[NOTES.md](NOTES.md) has the rules in full, and the questions that the spec leaves open.

Proved for every change that the server can make:
- An issue's released pages run on from its first page with no gap or overlap, and each article gets just as many as its count.
- A released article's count is firm, and so is every earlier one.
- A released article keeps its issue, place, length and pages.
- Only a managing editor changes an issue, except that a production editor reports on articles that are theirs or nobody's.
- Each change to an issue adds a line to its history under that person's account, and no line is edited or removed. What the line says is only tested.

Proved of the functions that do the work. That the server and the page call them with the right values is only tested.
- A release gives out exactly the pages in its preview, and only if its articles are in the same order and their counts have the same revisions. A report raises the revision whenever it changes the count or whether that's firm.
- Moving the blocker to the end lets numbering go further by just the articles that were said to be freed.
- A move within an issue never loses or repeats an article.
- The article marked as blocking is the first whose count isn't firm, and those marked as waiting are the firm ones behind it.

Checked on every change, but not proved: no page of a volume is released in two issues.

Only tested: everything that the page shows, the counts of waiting and finished articles, moves between issues, accounts, and that visitors see nothing and only managing editors see email addresses. The tests compare the server with a plain model over random steps, and cover out-of-date screens, races, lost replies, crashes and an issue of 300 articles.

## Reading the code
Start with src/issue.stet and src/numbering.stet, which have the rules about pages. src/state.stet has the rules for every change, and src/access.stet says who may do what. The other files in src/ export what the screens in site/src/ call. src/office.tests sets up the tests' scenes.

Every account may read every issue, so rows have no owner and aren't `Private`. Instead, the tables of issues and history are private to the state's module, and reading them takes a signed-in user.

The page uses Stet's look, data table, sortable list, dialogs, menus, tabs, toasts, tooltips and icons. The running order isn't a data table, since a table's rows can't be dragged. Editors are chosen from a plain select and not a combobox, since a journal has only a few.

## Putting it online
Stet's pages are experimental.

For a hosting service, run `stet release --verify --target x86_64-linux-gnu` and then `stet deploy docker`, which adds a Dockerfile and out/backup. Ship everything in out/, and give it these settings. `stet doc DEPLOY BACKUPS` has the rest.
- HOST=0.0.0.0 serves other machines, and PORT is 8080 by default. HOSTS lists the names that people call it by, separated by commas, such as notes.example.com or a router's nas.lan or nas.fritz.box. The server refuses any other, apart from an address or a local name such as localhost.
- STET_BEHIND_PROXY=https says that a proxy in front of it handles TLS. With no proxy, as on a local network, set it to `none`. Passwords and cookies then travel unencrypted.
- DATA is the folder that it saves in, which has to be on a disk that lasts. After the first start, set DATA_THERE=1, so that it won't start empty if that disk is missing. Back it up with `out/backup --from FOLDER --to NEW_FOLDER`, and never with cp.
- ADMIN_EMAIL and ADMIN_PASSWORD add a managing editor. Use an address that's yours, since its mail can reset the password. If none can sign in, a new address adds another. Managing editors can demote or disable each other.
- SMTP is the mail relay's HOST:PORT, and SMTP_LOGIN is user:password@HOST if it needs a login. MAIL_FROM is the sender's address, and SITE_URL is where a mail's links lead.
