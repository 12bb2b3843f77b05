# Reviews

## 2027-01-09, of 0125906 (a second look)
**Three bugs found.** In the first two, a bad disk blocks homework sites without any rewrite of the store's file. The third is in README.md's helper for parents.

### Bugs, worst first
Each uses rules.example.json and a new data folder, outside Maya's bedtime. The disk's faults came from strace, attached to the running server as `strace -f -p PID -o /dev/null -e inject=FAULT`.

1. **A disk that fails slowly blocks always-open sites, for longer and longer.**
   - *Input.* FAULT is `fsync,fdatasync:error=EIO:delay_enter=5s`, so each sync fails after five seconds, as on a dying card. Each second, ask about roblox.com for Maya, and half a second later about wikipedia.org.
   - *Right answer.* wikipedia.org gets `YES … always-open` at once. SPEC.md and rule 1 in NOTES.md say that it's never blocked, and README.md that it's "answered while the disk fails or hangs, outside a rewrite of the store's file".
   - *What it did.* The first five were answered at once. The sixth waited 9.5 s, and each after it 4 s longer, up to 90 s. After two minutes, 94 of the 120 still had no reply, and nor had as many `STATUS` messages and questions from the adult's device. When the roblox.com questions stopped after 15 s, the delays went on for 45 s more.
   - One failed sync and then a hang does it too. With both `fdatasync:error=EIO:when=1` and `fsync:delay_enter=60s`, wikipedia.org waited 59.5 s. Syncs that only hung, or that failed at once, delayed none of these.
2. **A write that hangs during an ordinary save blocks them too.**
   - *Input.* FAULT is `pwrite64:delay_enter=20s:when=1`. Ask about roblox.com for Maya, and half a second later about wikipedia.org.
   - *Right answer.* A yes at once, for the same reasons. NOTES.md admits such a wait only in a rewrite, "about once in 30,000 saved minutes", but this was the store's first minute.
   - *What it did.* wikipedia.org, the adult's device and `STATUS` all waited 19.5 s. With a hang of 70 s, they waited 69.5 s.
3. **After one slow reply, README.md's `tell` shows a parent the reply to the message before.**
   - *Input.* FAULT is `fdatasync:delay_enter=7s:when=1`. `tell PAUSE 4 our-secret Maya 30` prints nothing, so send it again, as README.md says to. Then `tell` `RESUME 5 our-secret Maya`, `GIVE 6 our-secret Maya 15`, and the misspelled `GIVE 7 our-secret maya 15`.
   - *Right answer.* `OK 5 paused=0 …`, `OK 6 … total=0/135 …` and `ERROR 7 unknown-child`, which the server did send.
   - *What it did.* It printed `OK 4 paused=1793 …`, `OK 5 … total=0/120 …` and `OK 6 … total=0/135 …`. So the resume and the gift seemed to fail, and the refused gift seemed to work. Only the ids show that anything is wrong.

### For the owner to decide
The last review's three gaps are still open. These are new:

1. **A flood without the key crowds out homework questions.** While three processes on the same machine sent wrong keys as fast as they could, 92 of 130 questions about wikipedia.org had no reply within 50 ms. README.md doesn't say to let only the router and parents reach the port.
2. **A message that was sent while the clock was ahead stays a repeat until that date.** With the clock a year ahead, I sent README.md's `PAUSE 4` and `RESUME 5`. With it corrected, that `PAUSE 4` got `OK 4 paused=0 …` and paused nobody, that day and five months later. NOTES.md allows this, but README.md's lines have fixed ids, so a parent may well send the same one every day.

### What else was tried, and held
All of it ran on the built server, over loopback, with its clock set from outside where needed.

- **Ten years in one process.** Four children used 365,300 minutes and had a gift each day. Memory reached 11 MB, and after a kill every day's `STATUS` was unchanged.
- **Saving.** 51 kills and failed calls, in and just after a rewrite, lost no granted minute. While a limit on file size refused every write, repeated gifts got no false `OK`, and saving resumed when it was lifted.
- **Traffic.** A burst of 3,000 questions cost one minute, and all were answered. 3,000 bursts of pauses and resumes each took effect in order. IPv6 worked, and a pause outlived six kinds of signal.
- **Input.** Keys with spaces, line ends or invalid UTF-8; odd zones, hours and minutes; and rules with a byte order mark, Windows line ends, UTF-16, repeated fields or odd category names.
- **Dates** from 1968 to 2106. A clock in April 2262, which Linux can't be set to, stops the runtime with an overflow.

## 2027-01-09, of 08afd0d (weekends)
**No bug found.** Three gaps that could hurt a family are below, for the owner to decide.

### What was tried
All of it ran on the built server, over loopback. A tracer set its clock, and failed or hung its syncs.

- **Answers.** 40,000 random questions and parent's messages agreed with a model written for this review. It had two children, weekend limits that were higher, lower, new or zero, repeats, kills and changed rules, in ten time zones, some of which change their clocks at midnight. A router that reused its answers got 90 minutes of games from 90, to within a second.
- **Input.** Odd, repeated and misspelled weekend fields; rules files that were cut short, doubled or linked; odd names and keys; empty and oversized datagrams, and 60,000 mangled ones. A rules file of 500,000 sites and 5,000 weekend limits loaded in 0.3 s.
- **Several at once.** Six parents each sent the same 600 gifts through 13 restarts, and each gift counted once. A second server on the same data was refused.
- **The disk.** Failing syncs and recovery, a hang from Sunday into Monday, 150,000 saves, a data folder that was linked or replaced in use, and each data file missing, cut short or damaged.

### For the owner to decide
1. **A hung disk can block homework sites.** With a sync hung just as the store rewrote its file, a question about wikipedia.org had no reply for 22 seconds, until the disk was let go. NOTES.md admits this, but SPEC.md says that such sites are never blocked. It's rare: a rewrite usually came once in about 65,000 saved minutes. In two runs that the tracer slowed, rewrites began sooner and then came every few hundred saves. I couldn't repeat that, or find why.
2. **Late on Sunday, a child is promised time that Monday won't give.** This is the open question in NOTES.md. Give the example's Maya a bedtime of 02:00-07:00 and a usual `daily_minutes` of 0. On Sunday at 23:50, example.com gets `YES 1 7800 60 until-bedtime This is open until bedtime, at 02:00.`, and at midnight it gets `daily-used-up`. At 23:59:59, pool.ntp.org gets a yes that may be reused for 60 seconds, though it's refused a second later. Real use got only the rest of its paid minute.
3. **Losing saved data can give time back and end a pause, with only a line in the log.** After 30 minutes of games, a pause and a kill, I cut state.1 to half of what had been written. The server started, and showed `paused=0 total=6/180 games=6/90`. After a clean stop, it refused the same cut with exit code 4. With the data folder missing, it starts afresh. `DATA_THERE=1` makes it refuse that, but README.md doesn't mention the setting.

These also behave as NOTES.md says: renaming a child ends their pause and renews their day, setting the clock back lengthens a pause, and from 00:10 on Monday a copy of Sunday's unsaved gift can get `no-limit`.

### What's called proved
In a scratch copy, I made the server refuse every pause, send the wrong error code to a parent, date a gift by UTC, and treat the same words as a repeat after their ten minutes. The claims in src/parenting.stet were all still proved. The tests caught the last two, which were the ones that I ran them on. README.md now lists all four as only tested.
