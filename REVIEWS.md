# Reviews

## 2027-01-09, of 08afd0d (weekends)
**No bug found.** Three gaps that could hurt a family are below, for the owner to decide.

### What was tried
All of it ran on the built server, over loopback. A tracer set its clock, and failed or hung its syncs.

- **Answers.** 40,000 random questions and parent's messages agreed with a model written for this review. It had two children, weekend limits that were higher, lower, new or zero, repeats, kills and changed rules, in ten time zones, some of which change their clocks at midnight. A router that reused its answers got 90 minutes of games from 90, to within a second.
- **Input.** Odd, repeated and misspelled weekend fields; rules files that were cut short, doubled or linked; odd names and keys; empty and oversized datagrams, and 60,000 mangled ones. A rules file of 500,000 sites and 5,000 weekend limits loaded in 0.3 s.
- **Several at once.** Six parents each sent the same 600 gifts through 13 restarts, and each gift counted once. A second server on the same data was refused.
- **The disk.** Failing syncs and recovery, a hang from Sunday into Monday, 150,000 saves, a data folder that was linked or replaced in use, and each data file missing, cut short or damaged.

### For the owner to decide
1. **A hung disk can block homework sites.** With a sync hung just as the store rewrote its file, a question about wikipedia.org had no reply for 22 seconds, until the disk was let go. NOTES.md admits this, but SPEC.md says that such sites are never blocked. It's rare: a rewrite usually came once in about 65,000 saved minutes. In two runs that the tracer slowed, rewrites began sooner and then came every few hundred saves. I couldn't repeat that, or find why.
2. **Late on Sunday, a child is promised time that Monday won't give.** This is the open question in NOTES.md. Give the example's Maya a bedtime of 02:00-07:00 and a usual `daily_minutes` of 0. On Sunday at 23:50, example.com gets `YES 1 7800 60 until-bedtime This is open until bedtime, at 02:00.`, and at midnight it gets `daily-used-up`. At 23:59:59, pool.ntp.org gets a yes that may be reused for 60 seconds, though it's refused a second later. Real use got only the rest of its paid minute.
3. **Losing saved data can give time back and end a pause, with only a line in the log.** After 30 minutes of games, a pause and a kill, I cut state.1 to half of what had been written. The server started, and showed `paused=0 total=6/180 games=6/90`. After a clean stop, it refused the same cut with exit code 4. With the data folder missing, it starts afresh. `DATA_THERE=1` makes it refuse that, but README.md doesn't mention the setting.

These also behave as NOTES.md says: renaming a child ends their pause and renews their day, setting the clock back lengthens a pause, and from 00:10 on Monday a copy of Sunday's unsaved gift can get `no-limit`.

### What's called proved
In a scratch copy, I made the server refuse every pause, send the wrong error code to a parent, date a gift by UTC, and treat the same words as a repeat after their ten minutes. The claims in src/parenting.stet were all still proved. The tests caught the last two, which were the ones that I ran them on. README.md now lists all four as only tested.
