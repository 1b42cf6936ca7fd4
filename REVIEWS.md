# Reviews

## 2027-01-07, of 5060687
Four bugs, none of which gave a wrong alert or lost confirmed work. All were seen on the built server,
with a cutoff of 1000000. Below, `M` is 1,000,000 microseconds.

### Bugs, worst first
**1. Dropped quotes don't give their memory back, so a nearly empty server refuses its feeds until a restart.**
- Input: `STET_MEMORY=64M`. For each second k from 1, the quote feed sends `QUOTE k*M+j Sk NYSE 1 2` for j
  from 0 to 199, and then both feeds send `COMPLETE (k+1)*M`. So each symbol is busy once, and then quiet.
- Right answer: `OK` throughout. README.md says that old quotes go a second after the marks pass them, and
  that each symbol's latest takes about 300 bytes. That's 1.4 MB for 4,668 symbols.
- What it did: at k = 4,668 the feed got `ERR down`, and so did every retry. After both feeds had marked
  ten more seconds, and a wait of 65 s, `STATUS` had `quotes=4668` and no executions or alerts. Yet the
  process held 45 MB, which is 9 KB a symbol, and a `QUOTE` and an `EXECUTION` each got `ERR down`. After
  a restart it held 6 MB and took both.
- An outage does it too. With 4,000 symbols that each quote once a second, keep the execution feed away
  until memory is full, and then let it catch up. Forty marks later, with `quotes=7999`, only 3,900
  executions could wait before `ERR down`. A restart made room for 37,700 more.

**2. After a crash with memory full of unordered quotes, the server comes back unable to review, or to answer at all.**
- Input: `STET_MEMORY=48M`. Raise ten alerts, and have every feed send `COMPLETE 100`. Send
  `QUOTE t Si NYSE 1 2`, with i going round 50 symbols and t random from 1,000 to 100*M, until `ERR down`.
  Reconnect and fill it three more times, which makes about 600,000 quotes. `NEXT` and `CLOSE` still work.
  Kill the server with SIGKILL, and start it with the same limit.
- Right answer: it serves as it did before the crash. NOTES.md says that reviews go on until notes and
  notices have used another 5%, and that `NEXT`, `SHOW` and `STATUS` always go on.
- What it did: it printed `listening`, and then didn't answer a `LOGIN` in the 500 s that I waited. It
  logged `task stopped: Memory`, with 46 of 48 MB in use. At 64M, 96M and 128M it answered, but `CLOSE` got
  `ERR down`, and still did 15 s later. A second restart cured each.
- I didn't see it at 192M or 256M, after SIGTERM, or with quotes in order or shuffled only within a second.

**3. With many symbols, a feed's backlog takes minutes if it's marked each second, as README.md asks.**
- Input: one quote for each of 10,000 symbols at each of 16 venues. The quote feed then sends a trading day
  of 23,400 seconds, with one quote and a `COMPLETE` for each. The execution feed then sends its backlog for
  that day, with one execution and a `COMPLETE` for each second.
- Right answer: the same replies in about a second. With a `COMPLETE` only every 600 seconds, the same
  executions take 0.5 s, and end with the same `STATUS`.
- What it did: those 46,800 lines took 178 s, and meanwhile a supervisor's `SHOW` waited up to 0.9 s. An
  hour of marks with no reports at all took 26 s, and `SHOW` waited up to 2.5 s.

**4. A time in nanoseconds gets `ERR syntax` and ends the connection, instead of `ERR future`.**
- Input: a supervisor's `SELFHELP NYSE on 1799333646196869000`, which was the clock in the wrong unit, and
  then `STATUS`.
- Right answer: `ERR future`, and then the status. The ticket says that a time over a minute ahead gets that
  and leaves the connection open, and README.md gives times no upper limit.
- What it did: `ERR syntax`, and it hung up. So do `QUOTE`, `EXECUTION` and `COMPLETE`. The last time that
  gets `ERR future` is 576460752303423488.

### For the owner to decide
README.md or NOTES.md gives each of these as a rule. I tried them, and each could hurt a user.
- **A late notice never reaches an earlier alert,** which is the open question in NOTES.md. After
  `SELFHELP NYSE on 4600000`, an execution at 5000000 raised an alert. `SELFHELP NYSE off 4700000` then got
  `OK`, but the alert still says `exceptions=self_help`, so an analyst may excuse a real violation. A second
  execution with the same time, symbol and price says `none`. A late `on` is missed in the same way. By the
  ticket's words both alerts would agree. Nobody is told, so the analysts still need their separate list.
- **Resending a notice undoes its correction.** `on`, `off` and the first `on` again, all for one venue and
  time, leave it `on`. The ticket says both that the last stands and that a resend is harmless.
- **A refused execution is never judged, and no supervisor sees it.** The log has only a count. That's so
  for `ERR late`, and also for `ERR conflict`, which two real trades get if they share a time, venue and id
  but differ in symbol or side, as the two sides of a cross may.
- **One start without a quote feed's name can't be undone, and the log doesn't mention it.** An execution
  that was waiting for that feed was judged without it, and raised no alert. With the name back, the quote
  that it traded through got `ERR late`.
- **A crash can lose most of a burst's log lines.** After a kill just after 100,000 alerts were raised, all
  were there, but only 218 were ever logged. A notice's supervisor is recorded only in that log.
- **An upgrade from before evidence can hide a flicker.** An execution 0.1 s after the old build's last mark
  got `exceptions=none`, where the same reports on this build alone give `flicker`.

### What else I tried
- 150 random runs against a model written from README.md, with two feeds of each kind, tied times, times
  that miss by a microsecond, bursts, resends, notices, new cutoffs, kills and clean stops. All 4,507 alerts
  and their evidence matched.
- The largest prices, ids, ages and timeouts; lines of 4,096 and 4,097 bytes; odd notes; CRLF; a line cut
  short; a feed that closes its sending side; wrong tokens; and a `NEXT` that waits for over a minute.
- Fifty analysts sending `NEXT 0` and `CLOSE` at once, none of whom got `NONE`. One mark that releases a
  million alerts, all of which were logged and came back after a restart.
- Memory full of quotes, symbols, venues, executions or notices, and then a kill or a clean stop.
- Data that's cut short, emptied, removed, altered, replaced while in use, behind a link or opened twice.
  Damage stopped the start, except that a crashed server's log cut in half opened with a warning, and
  without the lost half.
- The last build's data opens, after SIGTERM or with `DATA_NEW_RULES=1`. That build refuses data that has a
  notice, and leaves it intact.
- One `COMPLETE` that drops 3 million quotes of one symbol and venue, among which 300,000 are evidence, took
  16 s. I don't count that, since README.md asks for a mark each second.
