# Notes

## Open questions about the spec
- **Should round 2 ask a site whose answer can't matter?** Case 4 of the ticket that added `RESET` expects `OPEN 2` and `WAITING lima` once oslo's `/w` is 20. The threshold is then 6, and lima's leaders end at 5, so the round asks only oslo, and `PROGRESS` says `WAITING oslo`. That's taken as a slip in the case, since README.md says that a site is only asked if its answer could matter. The rest of the case holds.

## Rules that must always hold
1. A final list, from a run, a catch-up or a span of days, is what adding up every site's full counts would give: the same files, totals and order.
2. Ties always go the same way, whichever site spoke first.
3. A file is dismissed only when its upper bound can't qualify.
4. If a site stays silent in a run, the list is marked provisional and names that site. Nobody waits for it forever: a catch-up keeps its question open, but holds up no caller.
5. Only a site itself can report its counts, and no count is added twice.
6. Once a list is final, it's never changed or lost.
7. A day's list takes three rounds at most, and says truthfully how much data it needed.
8. The calls that sites leave open, read or unread, never keep out a reader or a new day.
9. If every site keeps calling and answering, a provisional day becomes final, even if no two are ever connected at once.
10. An answer that a catch-up has accepted is never lost, counted twice or asked for again by it, even across a crash. The exceptions are when that catch-up starts again from nothing: at a restart that changes `--top` or the sites that the day needs, or at a `RESET` from a site that it has an answer from.
11. Asking for a span changes nothing, and starts no run.
12. Each day in a span is added once, and no day outside it is added.
13. A list made final through README.md's job, as printed there, matches the sum of the sites' count files.
14. After a catch-up starts again, nothing asked or answered before counts toward its list.

## Other rules
- A day is a UTC day, and can't be reported until it has ended. Any day that has ended can be, however old.
- In a tie, the name that comes first in byte order wins, even at the last place. So a list never has more files than was asked for.
- A provisional list is the exact list for all the counts of the sites that answered, plus whatever the silent sites had sent. So its totals may be too low and never too high, and a file that's popular at a silent site may be missing.
- A provisional day becomes final by a later run or by its catch-up, whichever first reaches a final list. They share no answers.
- Removing a site leaves the days that need it provisional. To close one without its counts, keep the site's token, send `RESET` with it in case the site had begun the catch-up, and answer `COUNTS 0 OF 0` for it.
- A day stays provisional for good if a site has over 2,000,000 counts or 256 MiB above round 2's threshold, or has to send a name that the protocol doesn't allow. Escaping or shortening a name is the site's job.
- A round ends as soon as every site that was asked has answered. In a run, hanging up doesn't make a site silent until the deadline.
- A site that misses a deadline is asked nothing more in that run. If it calls again meanwhile, another run follows straight after.
- Each run starts from nothing, so its list is only final if every site answers in it. A list's figures on data are for its own run or catch-up alone.
- A provisional list is replaced only by one with fewer silent sites.
- A list is announced only once it's saved. A restart forgets the runs in progress, and the sites have to call again.
- A later run for a provisional day asks all of that list's sites, even one that has since been removed, and any that have been added. It uses the current `--top`.
- Lists are kept forever, and each stays in memory.
- A site can have started runs for at most four days at once. It can still join a run that another site started. A run that follows straight after another, for a site that called late, counts as started by whoever started the first.
- A quarter of the connections, or one for each site if that's more, is kept out of the sites' shares. A share is always at least one.
- `OWED` and `RESET` never cost a site an open call. If its share is full, they're still answered, but an `OWED` reply that the network can't take at once (thousands of days) is cut off by a reset.
- A call only counts toward a share once its first line has been read. So more new calls in one instant than the server has connections can get others `ERR busy` for that moment.
- In round 3, a site that has fewer counts left than there are files to look up is asked for them all, with `ABOVE 0`, as long as they're sure to fit in the limits of rounds 1 and 2. That allows for the longest names and counts, but not for leading zeros on top of those.
- A token is too long if `SITE token day`, or `TOP token` for a reader, would be over 4,096 bytes.
- A list is shorter than `--top` if fewer files were requested.
- Names are compared as bytes, with no folding of case or URL escapes.
- If an answer doesn't fit in memory, its connection is reset or gets `ERR busy`, and the site counts as silent unless it answers in time. If the sums don't fit, the run publishes nothing, and the sites get `ERR down`.

### Catch-ups
- Every provisional day has one, including a day that an earlier release saved. It asks the sites that a later run would ask, and its rounds have no deadline.
- A catch-up is never given up. If a site never returns, the others' answers stay on disk and in memory, even after a restart.
- A `CATCHUP` call matters no more than a `SITE` call in a site's share.
- An answer is saved before the site hears anything more. The saved answers are dropped when the day becomes final, and a better provisional list leaves them alone.
- A call that finds a round just ended waits until the next questions or the final list are ready, and only then gets a question, `WAIT` or `FINAL`.
- A connection gets `ERR late` as soon as another has answered its question, or the catch-up starts again. A call that's between two questions at a `RESET` gets `WAIT day`, since it may have sent answers in advance.
- A `RESET` that can't be saved gets `ERR down`, though it may turn out to be saved.
- A catch-up that ends first stops any run for its day. That run's sites get `FINAL day` at once, even in the middle of a question.
- If a step after the answers fails, as when the sums don't fit in memory or the list can't be saved, it's tried again after a second, and then at intervals that double up to a minute. Meanwhile no question is open, and the sites get `WAIT day`.
- If the disk fails in the middle of a save, an answer that got `ERR down` may turn out to be saved. It then counts once, and isn't asked for again.
- An answer that there's no memory to save gets `ERR down`.
- Answers that a restart has outdated are dropped at that start, so changing the settings back doesn't restore them.
- At a start, the server works out each catch-up's questions before it listens.

### Spans
- A span's ranks are the sums of its days' saved lists, as they all stood at one moment. A file adds nothing for a day whose list doesn't have it.
- A span is only final if every day is, and nothing that those lists left out could change its files, totals or order. A file that a list left out may have any count that would put it behind that list's last entry, unless the list is known to have every file of its day.
- A list that an earlier release saved is added like any other. But it's only known to have every file if it has an entry for each count that the sites held.
- A span waits up to 30 seconds for the memory that it needs, before it gets `ERR busy`.
- A bad span or n gets `ERR syntax` whatever the token, as any bad line does.
