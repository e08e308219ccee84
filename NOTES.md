# Notes

## Open questions about the spec
- **Is "finished" the same as "firm"?** Not here. Finished is the last stage, and needs a firm count. A count can be firm sooner, and numbering goes by firm counts alone. The board gives both figures.
- **Can the blocker itself be released, since all before it are firm?** No. Its last page isn't known, and a released article can't be resized.
- **Do page numbers run on from one issue to the next?** We assume that they run through a volume, as is usual in chemistry. The managing editor sets each issue's first page. An overlap between two issues is refused, and a gap only gets a warning. A journal that starts every issue at page 1 would need that rule removed.
- **May the managing editor report on an article?** Yes, to cover for someone who's away. The history says who did.
- **Can a release be undone?** No, since its numbers may already have been cited.

## Rules that must always hold
### Page numbers
1. An issue's released pages run on from its first page, with no gap or overlap, and each article gets just as many as its count.
2. An article is released only when its own count and every earlier one are firm.
3. A released article keeps its place, its length and its page numbers for good.
4. A release gives out exactly the numbers that its preview showed. It's refused if any count in the preview has changed since, even if that was changed back.
5. No page of a volume is released in two issues.
6. Changing the running order never loses or repeats an article.
7. Every change to an issue is in its history, under the name of whoever made it, and the history is never rewritten.

### People
8. Only people who have been invited see anything. Each of them sees every issue.
9. A viewer changes nothing.
10. A production editor reports on their own articles, and on those that have no editor. They change nothing else.
11. Only a managing editor sets up issues, adds and assigns articles, sets the running order, releases pages, manages people and sees their email addresses.

## Other rules that a user would notice
