# Reviews

## 2027-01-08, at 8d5bb87

Two bugs, and neither loses data or makes a final list wrong.

### What I tried
All of it went through the built server.
- 600 random days on 1 to 4 sites, with ties, odd names and counts up to 10^15. They mixed runs, catch-ups, double calls, kills and changes of `--top`. Every final list matched the full sums. So did every `FINAL` among 16,500 spans over those days, and every span's ranks matched its saved lists.
- README.md's catch-up job on 40 random days, the years 0000 and 9999, bad lines, wrong tokens, 200 idle strangers, and an answer cut off in its last line.
- Data files cut short or removed, a folder replaced while in use or reached through a link, two servers on one folder, and the previous release's data. The server kept its lists, refused to start, or said `ERR down`.
- Answers at the size limits, 1,000 sites with no leaders in common, four of the largest spans at once, and a memory limit of 256 MB.

### Bugs

**1. Round 3 can ask for an answer that the server then refuses, so the day never becomes final.**
- Input: `--top 1`, and three sites that answer every question as the protocol says. Site a has 1,000,001 files, `/a0000000` onward, each with count 10. Site b has the same, but named `/b…`. Site c has all 2,000,002 of those with count 1, and `/top` with 12.
- Right answer: `FINAL`, with `RANK 1 12 /top`. Rule 9 says that the day becomes final if every site keeps answering. NOTES.md's exception doesn't apply: the threshold is 3, and no site has more than 1,000,001 counts above it. README.md also says that nearly flat counts still give an exact list.
- What happened: c got `FILES 2000002`, and `ERR too_large` for its true answer. The list is `PROVISIONAL`, with `SILENT c`. The catch-up came to the same question and refused the same answer on all four tries, and `PROGRESS` stayed at `OPEN 3`, `WAITING c`.
- The limit on bytes does the same, when a and b each have 66,000 names of 2,048 bytes (136 MB each).

**2. One site's open calls can shut out readers and every other site, if it doesn't read a long question.** This takes a faulty site, and ends about a minute after it stops calling.
- Input: `--top 1`, three sites, and a limit of 1,024 open files. Site a has 60,000 names of 100 bytes with count 10, b has `9 /q`, and c has `12 /top` and 90,000 other files with count 1. Play a catch-up until c's open question is `FILES 60001`, which is 6 MB. Then c makes 1,050 `CATCHUP` calls in 11 seconds, and leaves them open without reading.
- Right answer: c's calls beyond its share end, and other callers are served (rule 8, and README.md on shares). Other callers are served when a has just 60 names.
- What happened: a reader's `TOP`, and a's `SITE` for a new day, both got `ERR busy` at every try from second 11 to second 60. They were served again at second 67.

### For the owner to decide
README.md or NOTES.md allows each of these, but each could hurt a user.

1. **A long silence can fill the memory, and the site's return doesn't free it.** With `STET_MEMORY=256M`, `--top 1000` and names of 200 bytes, 19 of 20 sites answered each day's catch-up. On day 36 their answers began to get `ERR busy`. So did the missing site's when it came back, though one answer would have ended a catch-up and freed its room. Runs failed too, and a new day's list named sites that had answered as `SILENT`. A restart cleared it at first, but not once the room that restarts free had been used. Raising the limit did. Should rule 9 hold even then?
2. **A span of final days can be `PROVISIONAL` for good,** though the ticket says `FINAL` (the open question in NOTES.md). With `--top 1`, two days that each have their own leader at 10 and `/steady` at 9 give `PROVISIONAL` and a leader with 10, when `/steady` has 18. Of my random spans, with `--top` from 1 to 6, two thirds were `PROVISIONAL`, and 96% of those did differ from the full sums. So the warning is earned, but a report that waits for `FINAL` may wait forever.
3. **An old list doesn't quite count like a new one,** as the ticket asks. With `--top 3`, one site has `5 x` and `2 y`, and the other has `1 x`. A span of that day with n = 3 is `FINAL`, but it's `PROVISIONAL` if the previous release saved the day.
4. **The limit of four runs can keep out a new day,** despite rule 8. A site that's back from an outage calls by `SITE` about four provisional days, whose other site has hung up. Its call about a new day gets `ERR busy` until one of those runs ends or another site starts that day. A run can wait out the whole `--call-window`.
5. **A site that's added and then removed can be left out of a final list, with no warning.** A day is provisional with `SILENT b`. Add site c, which reports `99 z` in a run and in the catch-up while b stays silent. Remove c, and let a and b finish. The list is `FINAL` without z, which would have led it. A site that was there for the day's first list would have been waited for.
6. **`NEEDED` can hide most of the traffic.** With `--top 1000`, 1,000 sites that shared no leaders gave `NEEDED 1000000 OF 1005000000`, while round 3's questions took 21 GB. The run took 50 s on the loopback address, and a round has 60 s by default.
7. **A span that can never fit still says "call again later".** With `STET_MEMORY=256M` and a year of lists of 1,000 names of 200 bytes, 101 days took 0.2 s. Spans of 151, 201 and 366 days each waited 30 s on an idle server, and got `ERR busy`.
