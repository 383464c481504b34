# Reviews

Each review describes the program at its commit. Since then, the first review's bugs and the second's bugs 1 to 3 have been fixed. The first's gap 2 and the second's gaps 1 and 7 are settled.

## 2027-01-08, at 8d5bb87

Two bugs, and neither loses data or makes a final list wrong.

### What I tried
All of it went through the built server.
- 600 random days on 1 to 4 sites, with ties, odd names and counts up to 10^15. They mixed runs, catch-ups, double calls, kills and changes of `--top`. Every final list matched the full sums. So did every `FINAL` among 16,500 spans over those days, and every span's ranks matched its saved lists.
- README.md's catch-up job on 40 random days, the years 0000 and 9999, bad lines, wrong tokens, 200 idle strangers, and an answer cut off in its last line.
- Data files cut short or removed, a folder replaced while in use or reached through a link, two servers on one folder, and the previous release's data. The server kept its lists, refused to start, or said `ERR down`.
- Answers at the size limits, 1,000 sites with no leaders in common, four of the largest spans at once, and a memory limit of 256 MB.

### Bugs

**1. Round 3 can ask for an answer that the server then refuses, so the day never becomes final.**
- Input: `--top 1`, and three sites that answer every question as the protocol says. Site a has 1,000,001 files, `/a0000000` onward, each with count 10. Site b has the same, but named `/b…`. Site c has all 2,000,002 of those with count 1, and `/top` with 12.
- Right answer: `FINAL`, with `RANK 1 12 /top`. Rule 9 says that the day becomes final if every site keeps answering. NOTES.md's exception doesn't apply: the threshold is 3, and no site has more than 1,000,001 counts above it. README.md also says that nearly flat counts still give an exact list.
- What happened: c got `FILES 2000002`, and `ERR too_large` for its true answer. The list is `PROVISIONAL`, with `SILENT c`. The catch-up came to the same question and refused the same answer on all four tries, and `PROGRESS` stayed at `OPEN 3`, `WAITING c`.
- The limit on bytes does the same, when a and b each have 66,000 names of 2,048 bytes (136 MB each).

**2. One site's open calls can shut out readers and every other site, if it doesn't read a long question.** This takes a faulty site, and ends about a minute after it stops calling.
- Input: `--top 1`, three sites, and a limit of 1,024 open files. Site a has 60,000 names of 100 bytes with count 10, b has `9 /q`, and c has `12 /top` and 90,000 other files with count 1. Play a catch-up until c's open question is `FILES 60001`, which is 6 MB. Then c makes 1,050 `CATCHUP` calls in 11 seconds, and leaves them open without reading.
- Right answer: c's calls beyond its share end, and other callers are served (rule 8, and README.md on shares). Other callers are served when a has just 60 names.
- What happened: a reader's `TOP`, and a's `SITE` for a new day, both got `ERR busy` at every try from second 11 to second 60. They were served again at second 67.

### For the owner to decide
README.md or NOTES.md allows each of these, but each could hurt a user.

1. **A long silence can fill the memory, and the site's return doesn't free it.** With `STET_MEMORY=256M`, `--top 1000` and names of 200 bytes, 19 of 20 sites answered each day's catch-up. On day 36 their answers began to get `ERR busy`. So did the missing site's when it came back, though one answer would have ended a catch-up and freed its room. Runs failed too, and a new day's list named sites that had answered as `SILENT`. A restart cleared it at first, but not once the room that restarts free had been used. Raising the limit did. Should rule 9 hold even then?
2. **A span of final days can be `PROVISIONAL` for good,** though the ticket says `FINAL` (the open question in NOTES.md). With `--top 1`, two days that each have their own leader at 10 and `/steady` at 9 give `PROVISIONAL` and a leader with 10, when `/steady` has 18. Of my random spans, with `--top` from 1 to 6, two thirds were `PROVISIONAL`, and 96% of those did differ from the full sums. So the warning is earned, but a report that waits for `FINAL` may wait forever.
3. **An old list doesn't quite count like a new one,** as the ticket asks. With `--top 3`, one site has `5 x` and `2 y`, and the other has `1 x`. A span of that day with n = 3 is `FINAL`, but it's `PROVISIONAL` if the previous release saved the day.
4. **The limit of four runs can keep out a new day,** despite rule 8. A site that's back from an outage calls by `SITE` about four provisional days, whose other site has hung up. Its call about a new day gets `ERR busy` until one of those runs ends or another site starts that day. A run can wait out the whole `--call-window`.
5. **A site that's added and then removed can be left out of a final list, with no warning.** A day is provisional with `SILENT b`. Add site c, which reports `99 z` in a run and in the catch-up while b stays silent. Remove c, and let a and b finish. The list is `FINAL` without z, which would have led it. A site that was there for the day's first list would have been waited for.
6. **`NEEDED` can hide most of the traffic.** With `--top 1000`, 1,000 sites that shared no leaders gave `NEEDED 1000000 OF 1005000000`, while round 3's questions took 21 GB. The run took 50 s on the loopback address, and a round has 60 s by default.
7. **A span that can never fit still says "call again later".** With `STET_MEMORY=256M` and a year of lists of 1,000 names of 200 bytes, 101 days took 0.2 s. Spans of 151, 201 and 366 days each waited 30 s on an idle server, and got `ERR busy`.

## 2027-01-08, second review, at bfacf12

Four bugs. The first two are in README.md's catch-up job, and give a wrong `FINAL` list with no warning. When its answers were true, the server itself never gave a wrong list or lost one. The code is the same as in the review above, so those bugs and gaps still stand.

### What I tried
All of it went through the built server.
- 1,800 random days, several open at once, with three callers for each site, answers near the deadline, hang-ups, and a SIGTERM or a kill every few seconds. For half of them, other calls kept running the server out of memory. Every final list matched the full sums, every provisional total was within its bounds, and every provisional day then caught up.
- README.md's job with odd names, odd count files, a missing file, and two copies at once.
- Closing a day without a site, renaming a site, counts that change during a catch-up, odd `SITE_TOKENS` and time limits, and a disk that fills and then recovers.
- Answers and sums that don't fit in 256 MB or 1 GB, with a restart after each, and 1,000 strangers on a full listener.
- Ten years of lists, 3,000 open catch-ups, 9,000 calls on the line, and 12 sites with 2,000,000 flat counts each. The last took about 25 s and 5.5 GB, and its catch-up kept a reader waiting for 5 s once.

### Bugs

**1. If two of README.md's jobs overlap at a site, a day can get a wrong final list, or stay provisional.** README.md says to run the job every few minutes, and one can outlast that: on a backlog, a slow link, or a question's 60 s.
- Input: `--top 10`, sites a and b, and 20 provisional days. Each site has `/f0` to `/f99999` each day, with `1 + random(1..100000) / (1 + j / 10)` for `/fj`. Start the job twice in a's folder, 50 ms apart, and when both have ended, run b's once. Do that three times, and then run each site's job alone six more times.
- Right answer: all 20 days are `FINAL` with the full sums (rules 1 and 9), as all 100 were in five tries with no overlap.
- What happened: it's a race, and it showed in four of five tries. Of those 100 days, 4 were `FINAL` and wrong, such as `RANK 1 182737 /f4` for `RANK 1 192472 /f9`, and `RANK 1 170506 /f0` when that file had 148289. Another 6 stayed provisional, with `ERR untrue repeated` or `ERR untrue too_high` for a's true answer in every later job. A final list can't be corrected.

**2. That job also gives a wrong final list if a count file has no final newline, or has CR LF line ends.** README.md only asks for "count name" lines in order, and the protocol allows CR LF.
- Input: `--top 1`, a provisional day, and each site's job in turn. Site a's file is `10 /a\n9 /x\n1 /t\n`, and b's is `10 /b\n4 /x`. Or b's is `10 /b\n4 /x\n1 /u\n`, and both files have `\r\n` for `\n`.
- Right answer: `FINAL` with `RANK 1 13 /x`, as the second pair gets with LF, or else an error.
- What happened: `FINAL` with `RANK 1 10 /a` in both cases, every time, and no error from the job or the server.

**3. NOTES.md's way to close a day without a removed site fails if that site had begun the catch-up.**
- Input: `--top 2` and a provisional day. Site a has `10 /p`, `5 /x` and `4 /q`. Site b has `9 /x`, `8 /y`, `7 /z` and `1 /w`, answers the catch-up's round 1, and is then gone for good. Site a answers all that it's asked. Call `CATCHUP` with b's token, and answer `COUNTS 0 OF 0`.
- Right answer: the day closes. NOTES.md says, with no exception, "To close one without its counts, keep the site's token and answer `COUNTS 0 OF 0` for it."
- What happened: `ERR untrue changed` at every try, even after a restart, and `PROGRESS` stayed at `OPEN 2`, `WAITING b`. That answer did close the day in a run with every site on the line at once, or after a restart with another `--top`, which drops every day's saved answers.

**4. After a restart, `PROGRESS` gives the wrong round for a catch-up whose sums don't fit in memory.** This is minor, though it looks as if the answers were lost.
- Input: `STET_MEMORY=256M`, `--top 1`, and three sites that each have 300,000 names of their own, of 30 bytes and with count 1. All answer the catch-up's rounds 1 and 2. Ask for `PROGRESS`, restart, and ask again.
- Right answer: `OPEN 2` both times, since that's the catch-up's round, and its answers are saved.
- What happened: `OPEN 2`, and after the restart `OPEN 1` with no `WAITING` line, throughout the 40 s that I watched. With no memory limit, the next start made the day final.

### For the owner to decide
README.md or NOTES.md allows each of these, but each could hurt a user.

1. **One bad answer can jam a catch-up, and nothing resets just that day.** A site answers round 1, and a late log line then gives it one more file. It gets `ERR untrue changed` from then on. If a late count puts another file first, it gets `ERR untrue repeated`. The ways out are those in bug 3. Should a site be able to take back its answers?
2. **A much worse provisional list can replace a good one.** Site big has `1000 /hit`, and two others each have `2 /small`. A run with big alone gives `RANK 1 1000 /hit`. A later run with just the other two has fewer silent sites, so the list becomes `RANK 1 4 /small`, with `SILENT big`. README.md lets big hang up after `PROVISIONAL`.
3. **A restart during a day's first run leaves a day that no job picks up.** The sites get `ERR down`, the day is `NONE`, `OWED` doesn't have it, and `CATCHUP` gets `NONE`. A site that calls by `SITE` once a day and runs README.md's job never reports it, unless it also retries that call. Sums that don't fit in memory leave a day with no list too.
4. **Readers have no share of the connections.** With 1,024 open files and a list of 2 MB, 900 `TOP` calls that weren't read got a site `ERR busy` for a new day, at all five tries in 12 s. Rule 8 only covers the calls that sites leave open.
5. **A slow site makes all the others send their counts again and again.** One that always missed round 2's deadline, and called again after each `ERR late`, set off 33 runs in 10 s with `--round-timeout 200ms`. The site that stayed on the line answered all three rounds each time. Nothing limits that, and `NEEDED` shows one run.
6. **What visitors request can keep a day provisional for good.** With `--top 1`, one name of 2,049 bytes above the threshold got `ERR syntax` at every try. And 2,000,001 files with count 1 got `ERR too_large`, when the threshold was 0. NOTES.md names both limits. README.md's job doesn't shorten names, and no site can help a low threshold.
7. **README.md's job can't answer for a day that it has no file for,** as at a site that was added later, which is asked about every provisional day. It gets `ERR syntax` at every try, and the day stays provisional until someone steps in. That's safer than answering 0, but README.md doesn't say what to do.
