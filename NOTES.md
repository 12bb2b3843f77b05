# Notes

## Open questions
- **May big downloads run during bedtime?** SPEC.md keeps them for the night, and also says that no permission outlasts bedtime. Night and bedtime overlap, so a category that the parent marks `night_only` is open in its own hours even at bedtime, and costs no minutes. An answer given before bedtime still can't be reused into it.
- **What if a category names a site under an always-open one?** "Most specific" would limit it, and "never blocked" would not. The server refuses to start with such a file, and names both sites, so that the parent chooses.
- **Is background chatter always let through?** It's taken to be free, and no more: it gets the yes or no that its category would get. Chatter that has to work at bedtime belongs on the always-open list.
- **What about a device that the parent hasn't listed?** It gets only the always-open sites, since a child can change a device's address. Adults' devices go in `unrestricted_devices`.
- **Can the server's clock be trusted?** It's taken to be. A machine that starts with the wrong date, as one with no clock battery does, gives a fresh allowance and the wrong bedtime until it's corrected. A clock that's set back can also charge a minute twice, or make part of one free (see below). The server could refuse children while the date is before the latest saved day, but one jump forward would then lock them out.
- **Should the server start if it can't open its data?** It exits if the data is damaged or its syncs fail, so even always-open sites get no reply. It could instead run with only those open, but the fault might then go unnoticed.
- **Is a name that isn't valid, such as `*.wikipedia.org`, always open?** It gets `ERROR bad-site`, on an adult's device too. Matching just its ending could open a name that the router reads as another site.
- **Should wrong keys be slowed down?** They aren't, and a device that can reach the port can try over 200,000 a second, so the key has to be long and random. A limit would have to spare the router, whose address can be forged.
- **Should `seconds-left` count tomorrow's allowance?** It doesn't, so it's too low for a child who's up past midnight. Nobody is refused early because of it.
- **Does bedtime hold when the clocks go back past its start?** It follows the clock, so one that begins at 01:30 in London lifts for half an hour on that night. It could instead hold until morning.
- **May a site be both background and in a category?** It's then background, so it's never charged and the category's minutes don't run down. The server could refuse to start instead.

## Rules that must always hold
1. A site on the always-open list is never blocked.
2. A minute is charged to a child only once, however many devices and requests it had.
3. A refused request costs nothing, and neither does background chatter.
4. No permission outlasts bedtime. Only always-open sites and night-only downloads work then.
5. No permission outlasts the remaining allowance, and a restart gives no time back.
6. A child who has time left, outside bedtime, isn't refused a site that the time is for.
7. A site counts toward the most specific category that covers it.

## Other rules that a user would notice
- A site in no category counts toward the daily total only.
- A background name doesn't cover a longer name that's in a category.
- A minute that runs over midnight is charged to the day that it began in.
- A question with the wrong key, or with too many words, gets an `ERROR` even if it's about an always-open site. A device name that isn't valid gets one only for other sites.
- Outside a paid minute, background chatter waits for any saves that are under way, and may get `ERROR not-saved` as real use would.
- Times in a reply are rounded down, so in a paid minute's or a permission's last second, or after a very slow save, a yes has 0 seconds of reuse.
- If a new minute can't be saved, or 1,024 of that child's questions are already waiting for the disk (which takes about 20 MB), the reply is `ERROR not-saved`. The same goes if bedtime begins, or the allowance ends, during the save. A save that failed or came too late may still have charged its one minute.
- While the disk hangs, questions wait uncharged, and are decided when it's back. So however long it hangs, a child loses at most the one minute that was being saved, and may then start another.
- Lowering an allowance takes effect on the minutes already used today. Usage is kept under the child's and the category's names, so renaming either starts its day afresh.
- If the server's clock is set back to before the running minute began, the next request starts another. A minute is a stretch of the clock's time, so if the clock is set back into the latest one, that part of it is free again.
- Each day keeps its own latest minute, so setting the clock back over midnight can cost one extra minute.
- The store rewrites its file about once in 30,000 saved minutes. If the disk hangs just then, every answer waits for it.
- Each day's count of minutes is kept for good. Site names are never saved or logged.
- Time zone rules are built into the program, so rebuild it if the country changes its clocks.
