# Exact Global Top List

A TCP server that finds a day's most requested files across many edge sites, without collecting every site's full counts. It takes three rounds:

1. **Leaders.** Each site calls and sends its own top files. Their sums are lower bounds, and the last place among those sets a threshold: a file that's at or under it at every site can't qualify.
2. **Above the threshold.** Each site sends its other files that are above it. Every candidate now has a lower and an upper bound, and those whose upper bound can't qualify are dismissed.
3. **The rest.** Each site sends its missing counts for the files that are left.

The list is then saved and published, with how much data it took. Ties go to the name that's first in byte order. If a site stays silent, the list is provisional.

In test/run.stet, the top 100 of 100 sites with 20,000 long-tailed counts each takes under 1% of the counts. Counts that are nearly flat save little or nothing, but the list is still exact. If sites share few of their leaders, round 3 asks each about all the others', so its questions can be far larger than any answer. Those show in `BYTES`, and not in `NEEDED`.

## Run it

Build it with `stet build`, and start it:

```bash
export SITE_TOKENS=lima:token-of-site-lima,oslo:token-of-site-oslo
export READER_TOKENS=team:token-of-the-reader
tmp/main --listen 127.0.0.1:7000 --top 2
```

In another bash shell, play two sites that send all their answers in advance, and then a reader:

```bash
call() { exec 3<>/dev/tcp/127.0.0.1/7000; printf '%s\n' "$@" >&3; cat <&3; }

call 'SITE token-of-site-lima 2025-01-06' \
  'COUNTS 2 OF 1000' '90 /intro.mp4' '60 /logo.png' \
  'COUNTS 1 OF 1000' '55 /app.css' \
  'COUNTS 1 OF 1000' '38 /map.js' &
call 'SITE token-of-site-oslo 2025-01-06' \
  'COUNTS 2 OF 1000' '84 /map.js' '70 /intro.mp4' \
  'COUNTS 1 OF 1000' '65 /app.css' > /dev/null
wait
call 'TOP token-of-the-reader 2025-01-06'
```

That prints what lima is sent, and then the list:

```text
LEADERS 2
ABOVE 41 SKIP 2
FILES 1
/map.js
FINAL 2025-01-06
FINAL 2025-01-06
RANK 1 160 /intro.mp4
RANK 2 122 /map.js
THRESHOLD 41
ROUND 1 SITES 2 COUNTS 4 BYTES 106
ROUND 2 SITES 2 COUNTS 2 BYTES 90
ROUND 3 SITES 1 COUNTS 1 BYTES 44
NEEDED 7 OF 2000
END
```

| Setting | Default | Meaning |
|-|-|-|
| `SITE_TOKENS` | required | Every site that a final list needs, as `name:token,…`. Up to 5,000, but Linux limits a variable to 128 KiB, or about 3,000 sites with tokens in hex |
| `READER_TOKENS` | required | Who may read the lists, in the same form |
| `--listen` | required | `HOST:PORT` |
| `--top` | 10 | How many files a list has, up to 1,000 |
| `--call-window` | 10m | How long round 1 stays open after a day's first call |
| `--round-timeout` | 1m | How long rounds 2 and 3 each stay open |
| `--data` | data | The folder for published lists |

Make each token from 16 random bytes, written without spaces. Two tokens with the same name are one site. There's no TLS, so use a private network or a tunnel. A site holds a connection for each day that isn't final, so allow at least three open files for each site, and a hundred more.

## The protocol

Lines are UTF-8, and end in LF or CR LF. Split them at nothing else, since a name may hold a Unicode line separator. A day is `YYYY-MM-DD`, in UTC.

### Sites

A site calls with `SITE token day`, once that day has ended, and keeps both directions of the connection open. It orders its files by count, highest first, and then by name in byte order. It's only asked a question if its answer could matter.

| The coordinator sends | The site |
|-|-|
| `LEADERS k` | sends its first k files, or all if it has fewer |
| `ABOVE t SKIP n` | sends every file with a count over t, apart from its first n |
| `FILES n`, then n names, one to a line | sends those of them that it has |
| `FINAL day` | is done, and the connection closes |
| `PROVISIONAL day` | should stay on the line. It gets `LEADERS` again if a silent site turns up |

Each answer is `COUNTS n OF total`, and then n lines of `count name` in any order. `total` is how many files the site has for that day. A count is from 1 to 10^15. A name is the rest of its line: up to 2,048 bytes, with no ASCII control characters. One answer may have 2,000,000 counts and 256 MiB.

A site whose connection breaks just calls again, and gets the question that's still open.

Each site has an equal share of the server's connections. If it makes one call too many, the one that matters least gets `ERR busy`, and that may be the new one. A day with no list yet matters most, then a later day, and then a later call.

### Readers

`TOP token day` gets that day's list, and `TOP token` gets yesterday's. The reply ends with `END`.

| Line | Meaning |
|-|-|
| `FINAL day`, `PROVISIONAL day` or `NONE day` | Always first. Only `END` follows `NONE` |
| `SILENT site` | It missed a deadline, so only what it had sent by then is counted |
| `RANK place total name` | One file. In a provisional list, the total is a lower bound |
| `THRESHOLD t` | Round 2's threshold |
| `ROUND r SITES s COUNTS c BYTES b` | The sites asked, the counts accepted, and the size of the accepted answers and their questions |
| `NEEDED c OF full` | The counts accepted, out of all those held by the sites that answered round 1 |

### Errors

The connection closes after an error, and a refused answer adds nothing.

| `ERR …` | Meaning |
|-|-|
| `syntax`, `denied`, `too_large` | A bad line, a wrong token, or an answer over a limit |
| `early` | The day hasn't ended |
| `late` | The round is over, or the site has answered on another connection |
| `untrue changed`, `untrue miscount` | The site's `total` has changed, or doesn't fit the number of counts |
| `untrue repeated`, `untrue unasked`, `untrue too_high` | A file was sent twice, wasn't asked for, or belonged in an earlier answer |
| `busy`, `down` | Call again later |

## What's proved

**The rounds,** from the answers that they're given to the list that's saved:

- **A final list is exact.** If each site answers as the protocol says, the list has the files, totals and order that adding up their full counts gives, ties included.
- **A provisional list is exact for what was heard:** the full counts of the sites that answered, and what the silent ones had sent. If their answers followed the protocol, no total is too high.
- **`SKIP n` leaves out just what the site has already sent,** if it follows the protocol. Its answers then never contradict what's known of it.
- **A file is dismissed exactly when its upper bound can't qualify.** That includes files that no site has mentioned.
- **There are at most three rounds.** The last asks a site for more than the files that are left only if all its unsent counts are sure to fit in one answer.
- **A list is final exactly when every question was answered.** Otherwise it names exactly the sites that left one unanswered, in any round. Such a site is asked nothing more in that run.
- **Each question is addressed to its site by name,** and only the reply under that name is taken as its answer.

**Around the rounds,** one step at a time:

- **Only a site itself can report its counts.** An answer is passed on only under the name whose token the caller gave. Only a reader's token gets a list.
- **The switchboard takes each answer once.** It takes one exactly when its question is open, and for no other site or day. A question that's been answered or withdrawn never reopens, calling again changes no question or answer, and the end of a round hands each answer over once.
- **A later run asks every site of the day's provisional list,** even if the settings have changed. A list that was saved before lists named all their sites only knows the silent ones.
- **No code can change or remove a final list.** Publishing replaces a provisional list exactly when the new one has fewer silent sites. This assumes that Stet's store works as documented.

Two rules are checked on every call: an answer is learned from only if it passes the checks behind `ERR untrue`, and the store refuses any change to a final list.

## What's only tested

- **The text of the protocol.** The proofs take a question to mean what src/obedience.stet says. Random sites that see only the text are compared with that, and with plain sums.
- **How the steps above fit together** across tasks and connections, with deadlines, and with running the rounds again. src/drawn_sites.tests plays random sites against the whole server. They go silent, break their connections, answer twice and call late, and each list, its `SILENT` lines and its figures on data have to match what they saw and sent.
- **That a run ends,** and in time. The proofs are about the runs that do.
- **The figures on data,** the limit of four days at once, and the checking of a token itself.
- **That open calls leave room** for readers and new days, through the built server in test/crowd.stet.
- **That a list survives a crash,** and is announced only once it's saved.
- **The largest sizes,** through the built server in test/run.stet. That includes an answer of exactly 256 MiB, and one that's a byte over.

No test covers running short of memory, or the `ERR busy` that's sent by a full listener or after many wrong tokens.

Sites are trusted. One that hides a file or invents a count, without contradicting itself, makes the list wrong.

## The code

| In src/ | Job |
|-|-|
| ranking, site, bounds, rounds | The order of a list, what's known of one site, the bounds over all sites, and the three rounds |
| obedience, proofs/ | Only for proofs: what it means for a site to do as it's asked, and the lemmas |
| coordinator, switchboard, archive | Running a day's rounds against the clock, carrying questions and answers, and the saved lists |
| main, talk, seats, interview, protocol | Settings, sign-in, each site's share of the connections, a site's call, and the text of each message |
