# Exact Global Top List

This is a TCP server that finds a day's most requested files across many edge sites, without collecting every site's full counts. It's for a content delivery team whose sites each have far too many counts to send. In test/run.stet, it finds the top 100 files of 100 sites, each with 20,000 long-tailed counts, from under 1% of those counts.

Once a day has ended, the sites call the server, and it takes them through a *run* of three rounds:

1. Each site sends its own top files. From their sums the server sets a threshold, so that a file that's at or under it at every site can't make the list.
2. Each site sends its other files that are above the threshold. Every file now has a lower and an upper bound, and the server dismisses those whose upper bound can't make the list.
3. Each site sends its missing counts for the files that are left.

The server then saves the list, and readers can ask for it, or for the sums over a *span* of days. If every site answered, the list is *final*, and is just what adding up all their counts would give. Ties go to the name that's first in byte order.

If a site stayed silent, the list is *provisional*, so its totals may be too low and a file may be missing. The day then has a *catch-up*, which is the same three rounds with no deadline, so that the sites can answer one at a time.

Start with [Try it](#try-it) and [Set it up](#set-it-up). Then come [what's proved](#whats-proved), [what's only tested](#whats-only-tested) and the [known limits](#known-limits). The details are in [The protocol](#the-protocol) and [The code](#the-code).

## Try it

Build the server with `stet build`, and start it with two sites and one reader:

```bash
export SITE_TOKENS=lima:token-of-site-lima,oslo:token-of-site-oslo
export READER_TOKENS=team:token-of-the-reader
tmp/main --listen 127.0.0.1:7000 --top 2
```

In another bash shell, play the two sites, which here send all their answers in advance, and then the reader:

```bash
call() { exec 3<>/dev/tcp/127.0.0.1/7000; printf '%s\n' "$@" >&3; cat <&3; }

call 'SITE token-of-site-lima 2025-01-06' \
  'COUNTS 2 OF 1000' '90 /intro.mp4' '60 /logo.png' \
  'COUNTS 1 OF 1000' '55 /app.css' \
  'COUNTS 1 OF 1000' '38 /map.js' &
call 'SITE token-of-site-oslo 2025-01-06' \
  'COUNTS 2 OF 1000' '84 /map.js' '70 /intro.mp4' \
  'COUNTS 1 OF 1000' '65 /app.css' > /dev/null
wait
call 'TOP token-of-the-reader 2025-01-06'
```

The first five lines that this prints are the questions that lima is asked, and the news that the day is final. The rest is the reader's list, which took 7 of the sites' 2,000 counts:

```text
LEADERS 2
ABOVE 41 SKIP 2
FILES 1
/map.js
FINAL 2025-01-06
FINAL 2025-01-06
RANK 1 160 /intro.mp4
RANK 2 122 /map.js
THRESHOLD 41
ROUND 1 SITES 2 COUNTS 4 BYTES 106
ROUND 2 SITES 2 COUNTS 2 BYTES 90
ROUND 3 SITES 1 COUNTS 1 BYTES 44
NEEDED 7 OF 2000
END
```

The list is saved in the folder data/, and a final list never changes. To play the example again, stop the server and remove that folder.

## Set it up

### The server

| Setting | Default | Meaning |
|-|-|-|
| `SITE_TOKENS` | required | Every site that a final list needs, as `name:token,…`. Up to 5,000, but Linux limits a variable to 128 KiB, or about 3,000 sites with tokens in hex |
| `READER_TOKENS` | required | Who may read the lists, in the same form |
| `--listen` | required | `HOST:PORT` |
| `--top` | 10 | How many files a list has, up to 1,000 |
| `--call-window` | 10m | How long a run's round 1 stays open after a day's first call |
| `--round-timeout` | 1m | How long a run's rounds 2 and 3 each stay open, and how long a site has to answer once it's sent a catch-up's question |
| `--data` | data | The folder for published lists, and for the catch-ups' answers |

Make each token from 16 random bytes, written without spaces. The server refuses to start if a token could never sign in, because it has a space or a control character, or is too long for a line. Two tokens with the same name are one site.

There's no TLS, so use a private network or a tunnel. A site holds a connection for each day that isn't final, so allow the server at least three open files for each site, and a hundred more.

This release opens the data of earlier ones. Earlier releases, from before `RESET`, refuse this one's data, so keep a copy if you may have to go back.

### The sites

Each site has two things to do. Once a day, it calls by `SITE` as in the example, and answers [the run's questions](#sites). Every few minutes, it runs the job below, which answers any catch-ups that are waiting for it. It has to keep a day's counts unchanged until that day is final, or else [send `RESET`](#starting-again).

Run the job with `bash`, in the folder that holds counts/, with the site's token in `TOKEN` and your server's address in `connect`. It needs the commands `awk`, `cat`, `cut`, `head`, `iconv`, `mktemp`, `rm`, `sed`, `sort`, `uniq` and `wc`.

```bash
# counts/DAY has the site's "count name" lines for that day, highest count first.
export LC_ALL=C
set -o pipefail

connect() { exec 3<>/dev/tcp/127.0.0.1/7000 && echo "$*" >&3; }

# Copies the counts in $1 to $2, with each line ending in LF, or else says why not and fails.
copy_counts() {
  iconv -f UTF-8 -t UTF-32 < "$1" > /dev/null &&
  awk '
    function refuse(why) { print "line " NR " " why > "/dev/stderr"; exit 1 }
    { sub(/\r$/, ""); sub(/^0+/, ""); count = $1 + 0 }
    !/^[0-9]+ ./ || /[[:cntrl:]]/ { refuse("is not a count and a name") }
    count > 1e15 || length($0) - length($1) - 1 > 2048 { refuse("is over a limit") }
    NR > 1 && count > last { refuse("is out of order") }
    { last = count; print }
  ' < "$1" > "$2" &&
  cut -d ' ' -f 2- "$2" | sort | uniq -d | awk '{ print $0 " is there twice"; exit 1 }' >&2
}

# Each call has a subshell and a folder of its own, so copies of the job may overlap.
catch_up() (
  day=$1
  work=$(mktemp -d) || exit
  trap 'rm -r "$work"' EXIT
  counts=$work/counts answer=$work/answer
  copy_counts "counts/$day" "$counts" || { echo "can't use counts/$day" >&2; exit 1; }
  connect CATCHUP "$TOKEN" "$day" || exit
  while read -r word n detail skip <&3; do
    case $word in
      LEADERS) head -n "$n" "$counts" ;;
      ABOVE) awk -v t="$n" -v skip="$skip" 'NR > skip && $1 > t' "$counts" ;;
      FILES) head -n "$n" <&3 |
        awk 'NR == FNR { asked[$0]; next } substr($0, length($1) + 2) in asked' - "$counts" ;;
      *) echo "$word $n $detail" >&2; break ;;  # Anything that's left is for the next job.
    esac > "$answer" || exit
    echo "COUNTS $(wc -l < "$answer") OF $(wc -l < "$counts")" | cat - "$answer" >&3
  done
)

connect OWED "$TOKEN" || exit
for day in $(sed -n 's/^DAY //p' <&3); do catch_up "$day" || echo "going on without $day" >&2; done
```

A count file's lines may end in LF or CR LF, or the last in neither, and equal counts may be in any order. If a day's file is missing, has a line that an answer couldn't have, repeats a name or has its counts out of order, the job sends no answer for that day, says why, and goes on to the next. For a day with no requests, give it an empty file. It can't tell that a file is half written, so put each in place by renaming it.

## What's proved

`stet prove --thorough` checks these for every input. They say that a list is right if there is one, and not that a day becomes final. They cover an answer once it has arrived in time, within the size limits and with memory to hold it. So even a true answer can be refused, and its site counted as silent. NOTES.md has the cases. Whatever is said of saved data assumes that Stet's store works as documented.

**The rounds** are proved from the answers that they're given to the list that's saved.

- **A final list is exact.** If each site answers as the protocol says, the list has the files, totals and order that adding up their full counts gives, ties included.
- **A provisional list is exact for what was heard:** the full counts of the sites that answered, and what the silent ones had sent. If their answers followed the protocol, no total is too high.
- **`SKIP n` leaves out just what the site has already sent,** if it follows the protocol. Its answers then never contradict what's known of it.
- **A file is dismissed exactly when its upper bound can't qualify.** That includes files that no site has mentioned.
- **There are at most three rounds.** The last asks a site about the files that weren't dismissed, or for all its unsent counts if those are sure to fit in one answer.
- **Round 3's limits have room for any answer that could be true,** with the longest names and counts, written without leading zeros. Applying those limits as an answer is read is only tested.
- **A list is final exactly when every question was answered.** Otherwise it names exactly the sites that left one unanswered, in any round. Such a site is asked nothing more in that run.
- **Each question is addressed to its site by name,** and only the reply under that name is taken as its answer.

**Calls and saved lists** are proved one step at a time.

- **Only a site itself can report its counts.** An answer is passed on, saved or taken back only under the name whose token the caller gave. Only a reader's token gets a list, or a catch-up's progress.
- **A run takes each answer once.** It takes one exactly when its question is open, and for no other site or day. A question that's been answered or withdrawn never reopens, calling again changes no question or answer, and no answer carries over to a later round.
- **A later run asks every site of the day's provisional list,** even if the settings have changed. A list from the earliest releases only records its silent sites, so only those are sure to be asked.
- **No code can change or remove a final list.** Publishing replaces a provisional list exactly when the new one has fewer silent sites.

**A catch-up** is proved one step at a time too.

- **Its list is final and exact,** if each saved answer is what the protocol calls for. It comes from at most three rounds over every site that the day needs, and each answer is the one saved for that site, round and day.
- **A question takes one answer.** One is accepted exactly when the day is provisional, the question has none yet and it's from the catch-up's latest start, and for no other site, round or day. A question that has a saved answer is never open.
- **An accepted answer reads back with the same counts.** It's only dropped when its day becomes final, or its catch-up starts again. That a restart only does so after a change of `--top` or the sites is just tested.
- **`RESET` starts a catch-up again exactly when it has that site's answer to round 1.** That drops all of the day's answers, and changes no list and no other day's answers. A list that was worked out before then is never published. That the questions in memory start again too is only tested.
- **A `CATCHUP` or `RESET` call never starts or joins a run.**

**A span's sums** are proved, but passing them the request's days and n, and writing the reply, are only tested.

- **Each of its days is added once, and no other day is.** The ranks are the first n of those sums, in order. The pending days are exactly those that aren't final, and the span is `NONE` exactly when no day has a list.
- **A final span is exact.** None of its days is pending. If each day's list is right, the span has the files, totals and order that adding up the days' full totals gives. That relies on knowing which lists have every file, with none cut off by `--top`.
- **A final list is only marked as having every file** if the sites' answers show that they have no other file. A list from an earlier release has no mark, and is judged by its figures on data, which is only tested.
- **Looking one up saves nothing and starts no run.**

Two rules are checked on every call: an answer is learned from only if it passes the checks behind `ERR untrue`, and the store refuses any change to a final list.

## What's only tested

`stet test --thorough --scripts` runs the tests. The *scenes* in src/scenes/ run the whole server on a simulated network, disk and clock, and the scripts in test/ run the built server.

- **The text of the protocol means what the proofs take it to,** which src/obedience.stet sets out. Random sites that see only the text are compared with that, and with plain sums.
- **The proved steps fit together** across tasks and connections, with deadlines, and when the rounds are run again. Random sites go silent, break their connections, answer twice and call late. Each list, its `SILENT` lines and its figures on data have to match what they saw and sent.
- **A run ends,** and in time. The proofs are about the runs that do.
- **A catch-up ends** if the sites keep calling, within the limits below and in NOTES.md. A restart leads to the same questions, and `OWED` and `PROGRESS` match them. The scenes have power failures, deadlines, full disks, changes of settings and races with a run.
- **Nothing from before a `RESET` counts,** even when it races with answers, saves and crashes.
- **A list or a catch-up's answer survives a crash,** and is saved before any site hears of it.
- **A span is final whenever its lists allow.** A reader who asks while one of its days becomes final gets either the old sums or the new ones.
- **Open calls leave room** for readers and new days. That includes calls that never read their question, or keep sending after they've ended.
- **Tokens are checked,** the server starts only if every token can sign in, and a site can't start runs for more than four days at once.
- **The example and the job above work as they're printed.** The job is run with overlapping copies, odd names and line ends, bad files and a full disk.
- **The largest sizes work.** The scripts play 5,000 sites, an answer of exactly 256 MiB and one that's a byte over, larger answers in round 3, a year of the longest lists, and a total over 2^63.

No test covers running short of memory, or the `ERR busy` that's sent by a full listener or after many wrong tokens.

## Known limits

- Sites are trusted. One that hides a file or invents a count, without contradicting itself, makes the list wrong.
- Counts that are nearly flat save little or nothing, though the list is still exact. If sites share few of their leaders, round 3's questions can be far larger than any answer. Those show in `BYTES`, and not in `NEEDED`.
- If a site is silent for long, the others' answers to the catch-ups can fill the memory, and the site then gets `ERR busy` when it returns. So does a span that can never fit in memory.
- After a restart, `PROGRESS` says `OPEN 1` for a catch-up whose sums don't fit in memory, though its answers are still saved.
- A restart during a day's first run leaves no list and no catch-up, so the sites have to retry their `SITE` calls.
- A site that's added after a day's provisional list, and then removed, can be left out of the final one.
- A provisional list replaces one that has more silent sites, even if it's a worse list because it lacks a larger site.
- Four runs for old days keep a site from starting one for a new day. A slow site that keeps calling late can set off run after run.
- Readers have no share of the connections, so calls that they leave unread can keep sites out.

## The protocol

Lines are UTF-8, and end in LF or CR LF. Split them at nothing else, since a name may hold a Unicode line separator. A day is `YYYY-MM-DD`, in UTC.

### Sites

A site calls with `SITE token day`, once that day has ended, and keeps both directions of the connection open. That starts or joins a *run* of the three rounds. A site orders its files by count, highest first, and then by name in byte order. It's only asked a question if its answer could matter.

| The coordinator sends | The site |
|-|-|
| `LEADERS k` | sends its first k files, or all if it has fewer |
| `ABOVE t SKIP n` | sends every file with a count over t, apart from its first n |
| `FILES n`, then n names, one to a line | sends those of them that it has |
| `FINAL day` | is done, and the connection closes |
| `PROVISIONAL day` | should stay on the line. It gets `LEADERS` again if a silent site turns up, or `FINAL day` if the catch-up ends |

Each answer is `COUNTS n OF total`, and then n lines of `count name` in any order. `total` is how many files the site has for that day. A count is from 1 to 10^15. A name is the rest of its line: up to 2,048 bytes, with no ASCII control characters. One answer may have 2,000,000 counts and 256 MiB. An answer to `FILES` may have more, if it takes that to give every count that was asked for.

A site whose connection breaks just calls again, and gets the question that's still open. One that misses a deadline is asked nothing more in that run. A site can have started runs for at most four days at once.

### Catching up

Every provisional day has a catch-up. It starts from nothing, and asks every site that a later run would. Its questions, answers, checks and limits are a run's, but a round only ends when every site that it asks has answered. The first run or catch-up to reach a final list settles the day, and every site that's on the line gets `FINAL day`.

- `OWED token` gets `DAY day` for each day that has a question open for the site, oldest first, and then `END`.
- `CATCHUP token day` gets the site's open question, and after each answer its next, if it has one. It ends with `WAIT day`, `FINAL day`, or `NONE day` if the day has no list, and the connection closes.
- `RESET token day` takes the site's answers back. See [Starting again](#starting-again).

An answer is saved before the site hears any more, and outlasts a crash. After an error or a broken connection, the site's next call gets whatever is still open. A restart that changes `--top`, or the sites that the day needs, starts the catch-up again. A better provisional list doesn't.

### Starting again

The server refuses an answer that contradicts the site's earlier ones, since it can't know which is true. If a site can't stand by an answer that it gave a catch-up, send `RESET token day` with its token:

- **Its counts for the day have changed,** as after a late log line. Put the new file in place, wait for any job that's running to end, and then send `RESET`. Don't wait for an `ERR untrue`, since the server can't notice every change.
- **It's gone for good.** To close the day without its counts, send `RESET`, then call by `CATCHUP` and answer `COUNTS 0 OF 0` for it.

If the day's catch-up has accepted an answer from that site, it starts again from nothing, for every site. Otherwise nothing changes. Either way the reply is `RESET day`, once any change is saved, and the connection closes. A final day gets `FINAL day`, and a day with no list gets `NONE day`.

An answer to a question from before then gets `ERR late`. Saved lists, runs and other days are untouched. Every site has to answer again, so the job never sends `RESET`.

### A site's share of the connections

Each site has an equal share of the server's connections. If it makes one call too many, by `SITE` or `CATCHUP`, the one that matters least gets `ERR busy`, and that may be the new one. A day with no list yet matters most, then a later day, and then a later call. A call that has ended counts too until its connection closes, but matters least. If a call loses its place while the site is still to read a long question, or is still sending, its connection may just be reset.

A site that runs the job needn't stay on the line after `PROVISIONAL day`. If those calls fill its share, a `CATCHUP` for an older day gets `ERR busy` until one of them ends.

### Readers

`TOP token day` gets that day's list, and `TOP token` gets yesterday's. The reply ends with `END`.

| Line | Meaning |
|-|-|
| `FINAL day`, `PROVISIONAL day` or `NONE day` | Always first. Only `END` follows `NONE` |
| `SILENT site` | It missed a deadline, so only what it had sent by then is counted |
| `RANK place total name` | One file. In a provisional list, the total is a lower bound |
| `THRESHOLD t` | Round 2's threshold |
| `ROUND r SITES s COUNTS c BYTES b` | The sites asked, the counts accepted, and the size of the accepted answers and their questions |
| `NEEDED c OF full` | The counts accepted, out of all those held by the sites that answered round 1 |

A list's figures are for the one run or catch-up that found it.

`PROGRESS token day` gets the same first line, and `PROGRESS token` gets yesterday's. For a provisional day, `OPEN r` follows with its catch-up's round, and then `WAITING site` for each site that has a question open, in byte order. The reply ends with `END`.

### A week or a month

`TOP token first last n` adds up each file's totals in the saved lists of the days from `first` to `last`, both included. It gets the first n files, or all if there are fewer, and no site is asked anything. A span has from 1 to 366 days, which needn't have ended, and n is from 1 to 1,000. Anything else gets `ERR syntax`.

| Line | Meaning |
|-|-|
| `FINAL first last` | Every day is final, and the list is exact |
| `NONE first last` | No day has a list. Only `END` follows |
| `PROVISIONAL first last` | Any other span. Its totals are lower bounds, and a file may be missing |
| `PENDING day` | Each day that's provisional or has no list, oldest first. A provisional day's totals are added too |
| `RANK place total name` | One file, in the same order as in a day's list. The total may not fit in 64 bits |
| `END` | Always last |

**A span of final days can still be `PROVISIONAL`,** with no `PENDING` line, and it then stays so. A day's list stops at `--top`, so a file adds nothing for a day on which it missed the list. With `--top 1`, a file that's second every day may lead the week, and be in none of the sums. So a span is only `FINAL` if nothing that its lists left out could change its files, totals or order. To get that more often, ask for fewer files, or set `--top` well above your reports' n before those days are counted.

Adding up a span takes about as much memory again as its lists, plus 640 bytes for each of their entries: 1 GB for a year of the longest. It waits for that memory, and gets `ERR busy` if there's none.

### Errors

The connection closes after an error, and a refused answer adds nothing.

| `ERR …` | Meaning |
|-|-|
| `syntax`, `denied`, `too_large` | A bad line, a wrong token, or an answer over a limit |
| `early` | The day hasn't ended |
| `late` | The round is over, a catch-up's question took longer than `--round-timeout`, the catch-up has started again, or the site has answered on another connection |
| `untrue changed`, `untrue miscount` | The site's `total` has changed, or doesn't fit the number of counts |
| `untrue repeated`, `untrue unasked`, `untrue too_high` | A file was sent twice, wasn't asked for, or belonged in an earlier answer |
| `busy`, `down` | Call again later |

## The code

| In src/ | Job |
|-|-|
| ranking, site, bounds, rounds | The order of a list, what's known of one site, the bounds over all sites, and the three rounds |
| span | Adding up several days' lists, and telling whether the result is exact |
| obedience, proofs/ | Only for proofs: what it means for a site to do as it's asked and for a span to be right, and the lemmas |
| coordinator, switchboard | Runs: playing a day's rounds against the clock, and carrying their questions and answers |
| catch_up, replay, answers | Catch-ups: their open questions and next step, playing the rounds with their answers, and saving those |
| plan, exchange, day_news, summary, archive | What runs and catch-ups share: the settings, questions and replies, waking a day's tasks, making a list, and saving it |
| main, talk, protocol | Starting the server, signing a caller in and serving readers, and the text of each message |
| site_call, catch_up_call, reset_call | A site's calls by `SITE`, `CATCHUP` and `RESET` |
| interview, seats, closing | What those calls share: one question and its answer, each site's share of the connections, and the end of a call |
| scenes/, model.tests | Only for tests: the scenes, and a plain model of an honest site and of the full sums |
