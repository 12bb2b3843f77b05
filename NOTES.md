# Notes

## Open questions
- **Is it enough that the log mustn't go straight to a file on the bad disk?** Stet's runtime writes its own warnings, such as that a write failed, to standard error from any core, and a program can't redirect them. So with `2> file` on a disk that both fails and hangs, always-open sites can still wait. A pipe or systemd's journal is never waited for, and README.md says to use one.

## Rules that must always hold
1. A site on the always-open list is never blocked, however the disk fails.
2. A minute is charged to a child only once, however many devices and requests it had.
3. A refused request costs nothing, and neither does background chatter.
4. No permission outlasts bedtime. Only always-open sites and night-only downloads work then.
5. No permission outlasts the remaining allowance, even over midnight, and a restart gives no time back. A gift is part of the allowance until midnight.
6. A child who has time left, outside bedtime and any pause, isn't refused a site that the time is for.
7. A site counts toward the most specific category that covers it.
8. Only the parent's key can give time, pause, resume or show a child's day.
9. A gift counts once, for that child and that day, however often it's repeated within ten minutes, even if the clock jumps to another date and back.
10. From a pause's `OK` until it ends, that child gets no yes and no charge, while always-open sites stay open.
11. Weekend minutes are for that child's Saturdays and Sundays alone, and each of the two days has them afresh.
12. Whatever a weekend leaves out is limited as on any other day.

## Other rules that a user would notice
- A site in no category counts toward the daily total only.
- A background name doesn't cover a longer name that's in a category.
- A minute that runs over midnight is charged to the day that it began in.
- A question with the wrong key, or with too many words, gets an `ERROR` even if it's about an always-open site. A device name that isn't valid gets one only for other sites.
- Times in a reply are rounded down, so in a paid minute's or a permission's last second, or after a very slow save, a yes has 0 seconds of reuse.
- If a new minute can't be saved, or 1,024 of that child's questions are already waiting for the disk (which takes about 30 MB), the reply is `ERROR not-saved`. The same goes if bedtime begins, or the allowance ends, during the save. A save that failed or came too late may still have charged its one minute.
- If a save runs past midnight and past the end that tomorrow's limit set, the question gets the rest of its minute. If that's over too, it gets `ERROR not-saved`.
- While the disk hangs, questions wait uncharged, and are decided when it's back. So however long it hangs, a child loses at most the one minute that was being saved, and may then start another.
- Lowering an allowance takes effect on the minutes already used today. Usage and gifts are kept under the child's and the category's names, so renaming either starts its day afresh. Renaming a child also ends their pause.
- If the server's clock is set back to before the running minute began, the next request starts another. A minute is a stretch of the clock's time, so if the clock is set back into the latest one, that part of it is free again.
- Each day keeps its own latest minute, so setting the clock back over midnight can cost one extra minute.
- While the disk hangs, the log waits too, and keeps only the next 1,024 lines about failed saves.
- Each day's count of minutes, used and given, is kept for good, and so is a hash of each gift's words. Site names and keys are never saved or logged.
- Time zone rules are built into the program, so rebuild it if the country changes its clocks.
- A parent's minutes are written in digits alone. Spacing doesn't matter to a repeat, but `015` and `15` are different words.
- A repeat's ten minutes count from when the change was made, before its wait for the disk. A copy that arrives during that wait is a repeat however long the wait is, and so is one that arrives after the clock was set back to before the change, unless the change is then over 48 hours ahead. But from 00:10 on Monday, a copy of a gift that's still unsaved gets `no-limit` if only the weekend had its limit.
- Up to 1,024 messages from parents can wait for the disk, and the next gets `ERROR not-saved`.
- The 1,024 bytes of an `OK` include its newline.
- A pause ends at a moment on the server's clock, so setting that clock back lengthens it.
- A `null` for `weekend`, or for its `daily_minutes`, is the same as leaving it out. So a weekend can raise a limit to 1440, but can't remove it.
- A gift goes by the limits of the day on which it's made, even if it arrived just before midnight.

## Settled by the owner
- Big downloads may run during bedtime. A `night_only` category is open in its own hours, and costs no minutes. An answer given before bedtime still can't be reused into it.
- If a category names a site under an always-open one, the server refuses to start, and names both sites.
- Background chatter is free, and no more: it gets the yes or no that its category would get. Chatter that has to work at bedtime belongs on the always-open list.
- A device that isn't listed gets only the always-open sites. Adults' devices go in `unrestricted_devices`.
- The server's clock is trusted. A machine that starts with the wrong date gives a fresh allowance and the wrong bedtime until it's corrected. A clock that's set back can charge a minute twice, or make part of one free.
- The server exits if its data is damaged or its syncs fail as it starts, so even always-open sites then get no reply.
- A name that isn't valid, such as `*.wikipedia.org`, gets `ERROR bad-site`, on an adult's device too.
- Wrong keys aren't slowed down. A device that can reach the port can try over 200,000 a second, so a key has to be long and random.
- `seconds-left` doesn't count on tomorrow's allowance, but is never more than the time until midnight plus tomorrow's limit in the rules. Reuse is never longer than that, for chatter too.
- Bedtime follows the clock when the clocks go back, so one that begins at 01:30 in London lifts for half an hour on that night.
- A site that's both background and in a category is background, so it's never charged.
- An empty `PARENT_KEY` is a key that isn't one word, so the server refuses to start.
- A gift raises the limits that the child has when it's given, and stays on top of those if their minutes change. It doesn't raise a limit that's added later that day.
- A repeat gets `OK` even if the rules have changed so that it would now be `unknown-category` or `no-limit`. If the child is gone, it gets `unknown-child`.
- If a pause is saved while a question's new minute is being saved, that question gets `ERROR not-saved`, and its minute stays charged. A yes would break rule 10, and a no rule 3.
- No reply from before midnight stretches a gift past it. But a gifted minute that's running then has been charged, so a question after midnight gets the rest of it.
- A message isn't a repeat of a change that's dated more than 48 hours ahead of the clock. It's carried out as new, and its ten minutes start afresh.
- A flood of datagrams, even without the key, can crowd out questions.
- Losing saved data can give time back and end a pause.
