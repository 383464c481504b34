# Notes

## Open questions about the spec
- **What does a provisional list hold?** The spec only says that it's marked. Here it's the exact list for all the counts of the sites that answered, plus whatever the silent sites had sent. So its totals may be too low and never too high, and a file that's popular at a silent site may be missing.
- **Does a provisional list ever become final?** Here it does: a later call for that day runs the rounds again.
- **What if a site is removed while a day is provisional?** Here that day stays provisional, since the site's counts are missing. To close it without them, keep the site's token and answer `COUNTS 0 OF 0` for it. The alternative is that removing a site lets such days become final.
- **Whose "yesterday"?** Here a day is a UTC day, and can't be reported until it has ended.
- **How are ties broken?** Here the name that comes first in byte order wins, even at the last place. So a list never has more files than was asked for.
- **What if a site can't give an answer within the limits?** Here its day stays provisional for good. That happens if it has over 2,000,000 counts or 256 MiB above the threshold, or if a file that it has to send has a name that the protocol doesn't allow. The alternatives are limits that can be set, and an agreed way to escape or shorten names.
- **How far back may a site report?** Here it's any day that has ended, and each list stays in memory. So a faulty site can slowly fill the memory with lists for old days. The alternative is a limit on a day's age.

## Rules that must always hold
1. A final list is what adding up every site's full counts would give: the same files, totals and order.
2. Ties always go the same way, whichever site spoke first.
3. A file is dismissed only when its upper bound can't qualify.
4. If a site stays silent, the list is marked provisional and names that site. Nobody waits for it forever.
5. Only a site itself can report its counts, and no count is added twice.
6. Once a list is final, it's never changed or lost.
7. A list takes three rounds at most, and says truthfully how much data it needed.
8. The calls that sites leave open never keep out a reader or a new day.

## Other rules
- A round ends as soon as every site that was asked has answered. Hanging up doesn't make a site silent until the deadline.
- A site that misses a deadline is asked nothing more in that run. If it calls again meanwhile, another run follows straight after.
- Each run starts from nothing, so a list only becomes final in a run that every site answers. Its figures on data are for that run alone.
- A provisional list is replaced only by one with fewer silent sites.
- A list is announced only once it's saved. A restart forgets the runs in progress, and the sites have to call again.
- A later run for a provisional day asks all of that list's sites, even one that has since been removed, and any that have been added. It uses the current `--top`.
- Lists are kept forever.
- A site can have started runs for at most four days at once. It can still join a run that another site started. A run that follows straight after another, for a site that called late, counts as started by whoever started the first.
- A quarter of the connections, or one for each site if that's more, is kept out of the sites' shares. A share is always at least one.
- In round 3, a site that has fewer counts left than there are files to look up is asked for them all, with `ABOVE 0`, as long as they're sure to fit in one answer.
- A list is shorter than `--top` if fewer files were requested.
- Names are compared as bytes, with no folding of case or URL escapes.
- If an answer doesn't fit in memory, its connection is reset or gets `ERR busy`, and the site counts as silent unless it answers in time. If the sums don't fit, the run publishes nothing, and the sites get `ERR down`.
