# Notes

## Open questions
- **May big downloads run during bedtime?** SPEC.md keeps them for the night, and also says that no permission outlasts bedtime. Night and bedtime overlap, so a category that the parent marks `night_only` is open in its own hours even at bedtime, and costs no minutes. An answer given before bedtime still can't be reused into it.
- **What if a category names a site under an always-open one?** "Most specific" would limit it, and "never blocked" would not. The server refuses to start with such a file, and names both sites, so that the parent chooses.
- **Is background chatter always let through?** It's taken to be free, and no more: it gets the yes or no that its category would get. Chatter that has to work at bedtime belongs on the always-open list.
- **What about a device that the parent hasn't listed?** It gets only the always-open sites, since a child can change a device's address. Adults' devices go in `unrestricted_devices`.

## Rules that must always hold
1. A site on the always-open list is never blocked.
2. A minute is charged to a child only once, however many devices and requests it had.
3. A refused request costs nothing, and neither does background chatter.
4. No permission outlasts bedtime. Only always-open sites and night-only downloads work then.
5. No permission outlasts the remaining allowance, and a restart gives no time back.
6. A child who has time left, outside bedtime, isn't refused a site that the time is for.
7. A site counts toward the most specific category that covers it.

## Other rules that a user would notice
- A site in no category counts toward the daily total only.
- A background name doesn't cover a longer name that's in a category. If the same name is in both, it's background.
- A minute that runs over midnight is charged to the day that it began in.
- A question with the wrong key, or a site name that isn't valid, gets an `ERROR` even if it's about an always-open site. A device name that isn't valid gets one only for other sites.
- Outside a paid minute, background chatter waits for any saves that are under way, and may get `ERROR not-saved` as real use would.
- Times in a reply are rounded down, so in a paid minute's or a permission's last second, or after a very slow save, a yes has 0 seconds of reuse.
- If a new minute can't be saved, or 1,024 of that child's questions are already waiting for the disk (which takes about 20 MB), the reply is `ERROR not-saved`. So it is if bedtime begins, or the allowance ends, during the save. A save that failed or came too late may still have charged its one minute.
- While the disk hangs, questions wait uncharged, and are decided when it's back. So however long it hangs, a child loses at most the one minute that was being saved, and may then start another.
- Lowering an allowance takes effect on the minutes already used today. Usage is kept under the child's and the category's names, so renaming either starts its day afresh.
- If the server's clock is set back to before the running minute began, the next request starts another. A minute is a stretch of the clock's time, so if the clock is set back into the latest one, that part of it is free again.
- Each day keeps its own latest minute, so setting the clock back over midnight can cost one extra minute.
- The store rewrites its file about once in 30,000 saved minutes. If the disk hangs just then, every answer waits for it.
- Each day's count of minutes is kept for good. Site names are never saved or logged.
- Time zone rules are built into the program, so rebuild it if the country changes its clocks.
