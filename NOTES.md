# Notes

## Rules that must always hold
1. A site on the always-open list is never blocked, however the disk fails. The log mustn't go straight to a file on the bad disk, since Stet's runtime writes its own warnings there from any core, and that write can hold up every answer.
2. A minute is charged to a child only once, however many devices and requests it had.
3. A refused request costs nothing, and neither does background chatter.
4. No permission outlasts bedtime. Only always-open sites and night-only downloads work then.
5. No permission outlasts the remaining allowance, even over midnight, and a restart gives no time back. A gift is part of the allowance until midnight.
6. A child who has time left, outside bedtime and any pause, isn't refused a site that the time is for.
7. A site counts toward the most specific category that covers it.
8. Only the parent's key can give time, pause, resume or show a child's day.
9. A gift counts once, for that child and that day, however often it's repeated within ten minutes, even if the clock jumps to another date and back.
10. From a pause's `OK` until it ends, that child gets no yes and no charge, while always-open sites stay open.
11. Weekend minutes are for that child's Saturdays and Sundays alone, and each of the two days has them afresh.
12. Whatever a weekend leaves out is limited as on any other day.

## Other rules that a user would notice

### Sites and questions
- A site in no category counts toward the daily total only.
- A site that's both background and in a category is background, but a background name doesn't cover a longer name that's in a category. Chatter that has to work at bedtime belongs on the always-open list.
- A question gets an `ERROR` for the wrong key, the wrong number of words or a site name that isn't valid, such as `*.wikipedia.org`, whatever its site and device. A device name that isn't valid gets one only if the site isn't always open.
- Times in a reply are rounded down, so in a paid minute's or a permission's last second, or after a very slow save, a yes has 0 seconds of reuse.
- A minute that runs over midnight is charged to the day that it began in. Even if it was a gift, a question after midnight gets the rest of it.

### A parent's messages
- Minutes are written in digits alone, and the 1,024 bytes of an `OK` include its newline.
- A gift raises the limits that the child has when it's made, even if it arrived just before midnight. It stays on top of those if their minutes change, and doesn't raise a limit that's added later that day.
- A repeat has the same words, however they're spaced, so `015` isn't a repeat of `15`. Its ten minutes count from when the change was made, before its wait for the disk. A copy that arrives during that wait is a repeat however long the wait is, unless the clock is by then over 48 hours behind the change. But from 00:10 on Monday, a copy of a gift that's still unsaved gets `no-limit` if only the weekend had its limit.

### Changing the rules
- Lowering an allowance takes effect on the minutes already used today.
- Minutes, gifts and pauses are kept under the child's and the category's names. So renaming either starts its day afresh, and renaming a child also ends their pause, until the old name is put back.
- A repeat gets `OK` even if it would now be `unknown-category` or `no-limit`. If the child is gone, it gets `unknown-child`.
- A `null` for `weekend`, or for its `daily_minutes`, is the same as leaving it out. So a weekend can raise a limit to 1440, but can't remove it.

### The clock
- The server's clock is trusted, so setting it back can lengthen a pause, charge a minute twice or make part of one free. Set back to before the running minute began, it makes the next request start another. Set back into the latest minute, it makes that part free again. Each day keeps its own latest minute, so going back over midnight can cost one extra.
- Bedtime follows the clock when the clocks go back, so one that begins at 01:30 in London lifts for half an hour on that night.
- Time zone rules are built into the program, so rebuild it if the country changes its clocks.

### The disk
- Up to 1,024 questions for each child (which take about 30 MB), and 1,024 messages from parents, can wait for the disk. The next gets `ERROR not-saved`. The log waits too, and keeps only the next 1,024 lines about failed saves.
- A question gets `ERROR not-saved` if its new minute can't be saved, or if bedtime begins, the allowance ends or a pause is saved during the save. Its one minute may still be charged, which is why it doesn't get a no. If only tomorrow's limit has ended it, the question gets the rest of its minute, unless that's over too.
- While the disk hangs, questions wait uncharged, and are decided when it's back. So however long it hangs, a child loses at most the one minute that was being saved, and may then start another.
- Each day's count of minutes, used and given, is kept for good, and so is a hash of each gift's words.

### Starting
- The server refuses to start if `PARENT_KEY` is empty, or if a category names a site under an always-open one, and then it names both sites.
- It exits if its data is damaged or its syncs fail as it starts, so even always-open sites then get no reply.
