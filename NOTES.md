# Notes

## Rules that must always hold
1. A final list is what adding up every site's full counts would give: the same files, totals and order. That goes for a run, a catch-up and a span of days, and for the sites' count files if they answer through README.md's job.
2. Ties always go the same way, whichever site spoke first.
3. A file is dismissed only when its upper bound can't qualify.
4. If a site stays silent in a run, the list is marked provisional and names that site. Nobody waits for it forever: a catch-up keeps its question open, but holds up no caller.
5. Only a site itself can report its counts.
6. Nothing is counted twice. A span adds each of its days once, and no other day.
7. Once a list is final, it's never changed or lost.
8. A day's list takes three rounds at most, and says truthfully how much data it needed.
9. The calls that sites leave open, read or unread, never keep out a reader or a new day.
10. If every site keeps calling and answering, a provisional day becomes final, even if no two are ever connected at once.
11. An answer that a catch-up has accepted is never lost or asked for again by it, even across a crash, until that catch-up starts again. From then on, nothing that was asked or answered before counts toward its list. It only starts again at a restart that changes `--top` or the sites that the day needs, or at a `RESET` from a site that it has an answer from.
12. Asking for a span changes nothing, and starts no run.

## Other rules
- Any day that has ended can be reported, however old.
- A tie at the last place is broken like any other, so a list never has more files than was asked for. It has fewer if fewer were requested.
- Names are compared as bytes, with no folding of case or URL escapes.
- A number in an answer may have leading zeros.
- Lists are kept forever, and each stays in memory.
- A day stays provisional for good if a site has over 2,000,000 counts or 256 MiB above round 2's threshold, or has to send a name that the protocol doesn't allow. Escaping or shortening a name is the site's job.
- In round 3, a site that has fewer counts left than there are files to look up is asked for them all, with `ABOVE 0`, as long as they're sure to fit in the limits of rounds 1 and 2. That allows for the longest names and counts, but not for leading zeros on top of those.
- If an answer doesn't fit in memory, its connection is reset or gets `ERR busy`, and the site counts as silent unless it answers in time.

### Calls
- A bad line gets `ERR syntax` whatever its token, and a wrong token gets `ERR denied` even if its day hasn't ended.
- A line may have 4,096 bytes. So a token is too long if `SITE token day`, or `TOP token` for a reader, would have more.
- A quarter of the connections, or one for each site if that's more, is kept out of the sites' shares. A share is always at least one.
- `OWED` and `RESET` never cost a site an open call. If its share is full, they're still answered, but an `OWED` reply that the network can't take at once (thousands of days) is cut off by a reset.
- A call only counts toward a share once its first line has been read. So more new calls in one instant than the server has connections can get others `ERR busy` for that moment.

### Runs
- A round ends as soon as every site that was asked has answered. Hanging up doesn't make a site silent until the deadline.
- If a site misses a deadline and calls again during that run, another run follows straight after.
- Each run starts from nothing, and shares no answers with another run or with the catch-up. So its list is only final if every site answers in it.
- A later run for a provisional day uses the current `--top`. It asks any sites that have been added, as well as all of that list's sites. So removing a site leaves the days that need it provisional.
- A site that has started four runs can still join one that another site started. A run that follows straight after another, for a site that called late, counts as started by whoever started the first.
- A restart forgets the runs in progress, and the sites have to call again.
- If the sums don't fit in memory, the run publishes nothing, and the sites get `ERR down`.

### Catch-ups
- A catch-up is never given up. If a site never returns, the others' answers stay on disk and in memory, even after a restart.
- A call that finds a round just ended waits until the next questions or the final list are ready, and only then gets a question, `WAIT` or `FINAL`.
- A connection gets `ERR late` as soon as another has answered its question, or the catch-up starts again. A call that's between two questions at a `RESET` gets `WAIT day`, since it may have sent answers in advance.
- An answer or a `RESET` that can't be saved, for lack of disk or memory, gets `ERR down`. If the disk failed in the middle, it may turn out to be saved, and then it counts.
- A catch-up that ends first stops any run for its day. That run's sites get `FINAL day` at once, even in the middle of a question.
- If a step after the answers fails, as when the sums don't fit in memory or the list can't be saved, it's tried again after a second, and then at intervals that double up to a minute. Meanwhile no question is open, and the sites get `WAIT day`.
- Answers that a restart has outdated are dropped at that start, so changing the settings back doesn't restore them.
- At a start, the server works out each catch-up's questions before it listens.

### Spans
- A span adds up its days' lists as they all stood at one moment.
- In judging whether a span is final, a file that a list left out may have any count that would put it behind that list's last entry, unless the list is known to have every file of its day.
- A list that was saved before there were spans is only known to have every file if it has an entry for each count that the sites held.
- A span waits up to 30 seconds for the memory that it needs.
