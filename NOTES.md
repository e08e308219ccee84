# Notes
To "release" is to give out final page numbers, and a "build" is a version of the app. README.md explains the other words.

## Rules that must always hold
### Page numbers
1. An issue's released pages run on from its first page, with no gap or overlap, and each article gets just as many as its count.
2. An article is released only when its own count and every earlier one are firm.
3. A release is never undone. A released article keeps its place, its length and its page numbers for good. Its pages belong for good to the manuscript ID that their preview showed, even as to case.
4. A release gives out exactly the numbers that its preview showed. It's refused if any count in the preview has changed since, even if that was changed back. So a count's revision never falls, and rises with each change to the count or its firmness.
5. A volume's released pages run on in the order of its issues, with no gap or overlap. A volume that an older build saved may already break this, but even there no page is released in two issues.
6. An issue without a release always follows on from the lower numbers, with nothing retyped. It starts after their highest page, estimates included, or on the volume's first page if they have none. A first release fixes its start for good.

### Moves and the history
7. A move takes the article that was chosen to the place that was chosen, or is refused with a reason and moves nothing. It never loses or repeats an article, and the others keep their order. No article is in two issues.
8. Holding over frees exactly the articles, on exactly the pages, that its preview showed.
9. Putting back adds that one article, once, with exactly the details and report that it had when it was removed. The others keep their order.
10. Every change to an issue is in its history, under the name of whoever made it, and the history is never rewritten. A shift of its pages isn't a change to it.

### People
11. Only people who have been invited see anything. Each of them sees every issue.
12. A viewer changes nothing but their own account.
13. A production editor reports on their own articles, and on those that have no editor. They change nothing else in an issue.
14. Only a managing editor sets up issues, types a volume's first page, adds, assigns, removes and puts back articles, sets the running order, holds articles over, releases pages, manages people and sees their email addresses.
15. Nobody is renamed or invited under a name that another account has, ignoring case and spaces at either end. That includes people who are invited or have left.

### Hosting
16. The app can be built for hosting as README.md says.
17. A restored backup has all that had been saved when it was taken.

## Other rules that a user would notice
### Articles
- Every article starts on a new page and has 1 to 999 whole pages, with no blank pages between. An insert is entered as an article.
- An article that's added, or moved from another issue, goes last. A new one's count is an estimate.
- Finished is the last stage, and needs a firm count. A count can be firm sooner, and numbering goes by firm counts alone. Firmness can be taken back until the article is released.
- Making a count firm clears the date by which it was expected. Dates go by the reader's calendar, and one that has passed only gets a warning. Its year is shown unless that's this year.
- A managing editor may report on any article.
- No two articles share a manuscript ID, ignoring case.
- A released article's stage, note, title, authors, kind and editor can be corrected. For its title and authors, the history gives the old text and the new.

### Issues and volumes
- No two issues share a volume and number, and numbers may be skipped. An issue's first release fixes both.
- A volume's first page is at most 999,999. It's typed when an issue is set up in, or changed to, a volume that has no issues, even one that used to. It stays when issues are set up, deleted or renumbered. It can only be edited on the lowest-numbered issue, until that has a release, and the edit goes in that issue's history. It's refused if someone else has just changed it.
- A first release waits until every lower-numbered issue of its volume has articles, all released. So an empty one has to be filled or deleted.
- While a first release would be refused, the articles that would be ready are "On hold", on the board, the list of issues and the desk. The board says that the issue would start after page 999,999, or else names the lowest-numbered issue that it's waiting for, or else the issue that its first article would overlap. No change is refused for putting an issue on hold.
- A first release closes the lower numbers of its volume, and its preview says which. No article can be added, moved or put back in a closed issue, and no issue can be set up with, or changed to, a closed number. The refusal names the nearest higher issue that has a release.
- Only an issue with no articles can be deleted. Removed ones don't count, and their list goes with it, as it then stands. Its history is kept, but no screen shows it.

### What holds up a volume
- A volume's blocker is its first count that isn't firm, in the order of its issues. If an empty issue with articles after it comes sooner, that's named instead, and then no article is the blocker.
- A volume's screen gives the page that releasing issue after issue would reach, and the firm and the finished articles behind that, in all and by issue. Numbering also stops at an issue that would start after page 999,999.
- A board's figures are about its own issue. The blocker's board adds how many wait in later issues, and later boards name it and link to it. That and the reason for a hold are one notice.
- Holding over sends a volume's blocker to the end of the volume's next issue, which may be empty. It isn't offered if there's none, or if the blocker is its issue's only article.
- A desk has volumes' blockers first, then issues' own, and then the other estimates. "A firm count frees" is only said of a volume's blocker, and counts on through later issues, to where numbering would next stop. An article leaves the desk once it's both finished and released.
- A "~" marks page numbers that rest on an estimate, and all those of an issue that's on hold, in its heading, its strip and the preview of a move too. A volume's figure, and the preview of holding over, give pages as they'd be released in turn, with no "~". The contents list only released pages.

### When someone else changes what's shown
- A release may stop short of all that's ready. Its open preview keeps its numbers until the person updates it. It's refused if its articles' counts, firmness, order or manuscript IDs have changed, or the issue's volume, number or first page. A change behind its last article, or to a stage, a note or a title, doesn't stop it.
- A move from a preview is refused if the blocker, the freed articles or their pages, or the next to block has changed since the dialog opened. Holding over is also refused if the blocker's report or details, or the receiving issue or its number, has changed, or if its button appeared in the open dialog. A change counts even if it was changed back, or there was nothing to preview in between. Each button is refused once, and then acts on the preview that's shown. On a volume's screen, the dialog closes if its issue leaves the volume.
- Removing an article, moving it to another issue or deleting an issue is refused once if anything about it has changed since it was shown. A shift of pages doesn't stop an open form from being saved.
- "Move to another issue" suggests the latest other issue, and then keeps to that or to the one that's picked. If that's deleted, the field says so, and the move is refused until another is picked. If it's given another volume or number, or the article leaves its issue and comes back, the move is refused once.

### Removing and putting back
- A board lists the articles that were removed from its issue, latest first, if there are any. A removed article takes no pages, is in no figure, desk or contents, and leaves its manuscript ID free. The question before a removal says that the article can be put back, or in a closed issue that the removal is final, and why.
- An article is put back just before the one that followed it when it was last removed. It goes last if none did, or if that one has been released or isn't in the issue now. The history gives its place. It's refused if the article is already back, the issue is closed, or another article has its manuscript ID, and a refusal leaves it on the list.

### People
- An article stays with an editor who has left until the managing editor reassigns it, even if it's removed and put back.
- People can change their own names, and the history shows who made each change by their present one. A line's text, such as whom an article was given to, keeps the name of the time.
- A withdrawn invitation frees its name. If "Managing editor" is taken, a new ADMIN_EMAIL's account is "Managing editor 2", and so on.

### What an older build saved
- Such a volume starts on its lowest issue's first page. An issue that has a release keeps its pages and goes on releasing, out of turn or not, and only an overlap stops it. An issue that a later one has overtaken needn't meet it, and if it runs into that one's pages, it can be given a later number or its articles moved. A board and its release preview warn if its pages don't follow on from the nearest earlier issue that has articles, or don't meet the nearest later one once that has a release.
- Articles that were removed before there were lists aren't on one. Two people who were saved with one name may each keep it.

### The sample
- The sample can only be loaded while there are no issues, and its released pages are as permanent as any.
