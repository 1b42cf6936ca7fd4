# Reviews

## 2027-01-07, of 5060687
Four bugs, none of which gave a wrong alert or lost confirmed work. All were seen on the built server,
with a cutoff of 1000000. Below, `M` is 1,000,000 microseconds.

### Bugs, worst first
**1. Dropped quotes don't give their memory back, so a nearly empty server refuses its feeds until a restart.**
- Input: `STET_MEMORY=64M`. For each second k from 1, the quote feed sends `QUOTE k*M+j Sk NYSE 1 2` for j
  from 0 to 199, and then both feeds send `COMPLETE (k+1)*M`. So each symbol is busy once, and then quiet.
- Right answer: `OK` throughout. README.md says that old quotes go a second after the marks pass them, and
  that each symbol's latest takes about 300 bytes. That's 1.4 MB for 4,668 symbols.
- What it did: at k = 4,668 the feed got `ERR down`, and so did every retry. After both feeds had marked
  ten more seconds, and a wait of 65 s, `STATUS` had `quotes=4668` and no executions or alerts. Yet the
  process held 45 MB, which is 9 KB a symbol, and a `QUOTE` and an `EXECUTION` each got `ERR down`. After
  a restart it held 6 MB and took both.
- An outage does it too. With 4,000 symbols that each quote once a second, keep the execution feed away
  until memory is full, and then let it catch up. Forty marks later, with `quotes=7999`, only 3,900
  executions could wait before `ERR down`. A restart made room for 37,700 more.

**2. After a crash with memory full of unordered quotes, the server comes back unable to review, or to answer at all.**
- Input: `STET_MEMORY=48M`. Raise ten alerts, and have every feed send `COMPLETE 100`. Send
  `QUOTE t Si NYSE 1 2`, with i going round 50 symbols and t random from 1,000 to 100*M, until `ERR down`.
  Reconnect and fill it three more times, which makes about 600,000 quotes. `NEXT` and `CLOSE` still work.
  Kill the server with SIGKILL, and start it with the same limit.
- Right answer: it serves as it did before the crash. NOTES.md says that reviews go on until notes and
  notices have used another 5%, and that `NEXT`, `SHOW` and `STATUS` always go on.
- What it did: it printed `listening`, and then didn't answer a `LOGIN` in the 500 s that I waited. It
  logged `task stopped: Memory`, with 46 of 48 MB in use. At 64M, 96M and 128M it answered, but `CLOSE` got
  `ERR down`, and still did 15 s later. A second restart cured each.
- I didn't see it at 192M or 256M, after SIGTERM, or with quotes in order or shuffled only within a second.

**3. With many symbols, a feed's backlog takes minutes if it's marked each second, as README.md asks.**
- Input: one quote for each of 10,000 symbols at each of 16 venues. The quote feed then sends a trading day
  of 23,400 seconds, with one quote and a `COMPLETE` for each. The execution feed then sends its backlog for
  that day, with one execution and a `COMPLETE` for each second.
- Right answer: the same replies in about a second. With a `COMPLETE` only every 600 seconds, the same
  executions take 0.5 s, and end with the same `STATUS`.
- What it did: those 46,800 lines took 178 s, and meanwhile a supervisor's `SHOW` waited up to 0.9 s. An
  hour of marks with no reports at all took 26 s, and `SHOW` waited up to 2.5 s.

**4. A time in nanoseconds gets `ERR syntax` and ends the connection, instead of `ERR future`.**
- Input: a supervisor's `SELFHELP NYSE on 1799333646196869000`, which was the clock in the wrong unit, and
  then `STATUS`.
- Right answer: `ERR future`, and then the status. The ticket says that a time over a minute ahead gets that
  and leaves the connection open, and README.md gives times no upper limit.
- What it did: `ERR syntax`, and it hung up. So do `QUOTE`, `EXECUTION` and `COMPLETE`. The last time that
  gets `ERR future` is 576460752303423488.

### For the owner to decide
README.md or NOTES.md gives each of these as a rule. I tried them, and each could hurt a user.
- **A late notice never reaches an earlier alert,** which is the open question in NOTES.md. After
  `SELFHELP NYSE on 4600000`, an execution at 5000000 raised an alert. `SELFHELP NYSE off 4700000` then got
  `OK`, but the alert still says `exceptions=self_help`, so an analyst may excuse a real violation. A second
  execution with the same time, symbol and price says `none`. A late `on` is missed in the same way. By the
  ticket's words both alerts would agree. Nobody is told, so the analysts still need their separate list.
- **Resending a notice undoes its correction.** `on`, `off` and the first `on` again, all for one venue and
  time, leave it `on`. The ticket says both that the last stands and that a resend is harmless.
- **A refused execution is never judged, and no supervisor sees it.** The log has only a count. That's so
  for `ERR late`, and also for `ERR conflict`, which two real trades get if they share a time, venue and id
  but differ in symbol or side, as the two sides of a cross may.
- **One start without a quote feed's name can't be undone, and the log doesn't mention it.** An execution
  that was waiting for that feed was judged without it, and raised no alert. With the name back, the quote
  that it traded through got `ERR late`.
- **A crash can lose most of a burst's log lines.** After a kill just after 100,000 alerts were raised, all
  were there, but only 218 were ever logged. A notice's supervisor is recorded only in that log.
- **An upgrade from before evidence can hide a flicker.** An execution 0.1 s after the old build's last mark
  got `exceptions=none`, where the same reports on this build alone give `flicker`.

### What else I tried
- 150 random runs against a model written from README.md, with two feeds of each kind, tied times, times
  that miss by a microsecond, bursts, resends, notices, new cutoffs, kills and clean stops. All 4,507 alerts
  and their evidence matched.
- The largest prices, ids, ages and timeouts; lines of 4,096 and 4,097 bytes; odd notes; CRLF; a line cut
  short; a feed that closes its sending side; wrong tokens; and a `NEXT` that waits for over a minute.
- Fifty analysts sending `NEXT 0` and `CLOSE` at once, none of whom got `NONE`. One mark that releases a
  million alerts, all of which were logged and came back after a restart.
- Memory full of quotes, symbols, venues, executions or notices, and then a kill or a clean stop.
- Data that's cut short, emptied, removed, altered, replaced while in use, behind a link or opened twice.
  Damage stopped the start, except that a crashed server's log cut in half opened with a warning, and
  without the lost half.
- The last build's data opens, after SIGTERM or with `DATA_NEW_RULES=1`. That build refuses data that has a
  notice, and leaves it intact.
- One `COMPLETE` that drops 3 million quotes of one symbol and venue, among which 300,000 are evidence, took
  16 s. I don't count that, since README.md asks for a mark each second.

## 2027-01-07, second review, of c08065b
The code is the same as in the review above, and I didn't try its bugs again. Five more follow, none of which
gave a wrong alert. All were seen on the built server, with a cutoff of 1000000, and `M` is as above.

### Bugs, worst first
**1. After an outage, the slowest feed can be refused before it has caught up, and judging then stops.**
- Input: `STET_MEMORY=64M`. For each second k from 1 to 2,000, the quote feed has
  `QUOTE k*M+j*1000 Si NYSE 99 101` for j from 0 to 999, where i is j mod 10. The execution feed has
  `EXECUTION k*M+500000+j Si IEX buy P ek-j` for j from 0 to 199, where P is 102 up to k = 60, and then 101.
  Each ends its second with `COMPLETE (k+1)*M`, and resends whatever wasn't confirmed. Keep the execution
  feed away until the quotes get `ERR down`, and then let both send.
- Right answer: both finish, with 12,000 alerts. NOTES.md says that the slowest feed can catch up if what's
  sent between two marks, with the second of quotes before, fits in 5% of the limit. Here that's under a
  tenth of the 5%. Without the outage, the same reports finish in 10 MB.
- What it did: the execution feed got `ERR down` in its 24th second, after 4,797 alerts, and both feeds got
  it on every retry for 70 s. The server held 1.1 million quotes that only that feed could free. Each of
  three restarts gained four seconds of the backlog or less. Raising the limit to 128M cured it.
- Reviews do it too. With 20,000 alerts open and the execution feed away, fill memory with quotes. After
  13,700 `CLOSE`s with notes of 200 bytes, or 3,200 with 1,000, that feed can't send even one execution.
- The owner has said that a desk that needs more than 5% can raise the limit. But a desk that has sized it
  by NOTES.md still gets stuck.

**2. With memory full of unordered quotes, one failed write leaves the running server answering nobody.**
- Input: `STET_MEMORY=64M`. Raise ten alerts, and fill memory as in bug 2 of the review above, which takes
  about 810,000 quotes. `NEXT` and `CLOSE` still work. Make the server's writes fail for one second, which I
  did by setting its RLIMIT_FSIZE to 0 with SIGXFSZ ignored, and send one `CLOSE` in that second.
- Right answer: `ERR down` for that `CLOSE`, and then service as before. NOTES.md says that `NEXT`, `SHOW`
  and `STATUS` always go on.
- What it did: after the `ERR down`, its memory went from 42 to 63 MB. It answered no `LOGIN`, 15 s or a
  minute after the disk had recovered. It stayed up, so a check that it's running wouldn't notice. A restart
  cured it.
- It's the same at 48M and 128M. At 256M, `CLOSE` was still refused after 15 s, but worked after a minute.
  I didn't see it with quotes in order or in reverse. It may be the same fault as that bug 2, but it needs
  no crash, and it stops the server at limits where that one only refuses `CLOSE`.

**3. With many feed connections, a `COMPLETE` brings the server down, and a restart doesn't bring it back.**
- Input: `STET_MEMORY=64M`, and `QUOTE 1000 ACME NYSE 9999 10001`. Open 800 connections as the execution
  feed, and send `COMPLETE 1000` on each. Then on each in turn send `EXECUTION 2000+n ACME IEX buy 10002 en`,
  1,000 lines at a time with n counting up, until `ERR down`. The quote feed then sends `COMPLETE 1000000`.
- Right answer: about 37,000 executions are accepted, as on one connection, and the mark gets `OK`. README.md
  says that feeds can fill 60%, and rule 11 says that a `COMPLETE` never brings the server down.
- What it did: it accepted 108,298, which is about 90 more for each connection. The mark's connection ended
  with no reply, and no `LOGIN` was answered from then on, even after two clean restarts with that limit.
- With 300 connections the mark gets `OK`, but the first `CLOSE` gets `ERR down`, also after restarts, though
  there are no notes or notices. Separately named feeds do it too. With 60 or fewer I saw no harm.

**4. The log doesn't warn of a report that's refused as malformed.**
- Input: `EXECUTION 3000 BACpA IEX buy 10002 z`, whose symbol has a small letter. A price of `100.5`, a side
  of `short`, a line that's too long and `QUOTE 3000 ACME NYSE 0 10001` do the same.
- Right answer: the error, and a warning. NOTES.md says that the log warns of refused reports, and this
  execution is never judged, just as a late one isn't.
- What it did: `ERR syntax` or `ERR too_long`, and nothing in the log. So if a feed skips such lines, the
  desk has no sign that a whole symbol goes unreviewed.

**5. A `COMPLETE` holds up other requests five times as long as README.md says.**
- Input: 16 venues each send 1,000 quotes of ACME at `9999 10001`, a microsecond apart. Then 312,500 buys
  at 10002 wait within that second, and one `COMPLETE` releases them. That's five million lines of evidence.
- Right answer: a wait of about a second, which is README.md's figure for that many lines.
- What it did: a supervisor's `SHOW` waited 5.8 s, on an idle machine. Five million lines at 50 venues took
  5.3 s with 255 quotes each, and 0.2 s with one each.

### For the owner to decide
- **A refused quote gives wrong alerts even after the feed has moved on, and the evidence looks sound.** Send
  `QUOTE 900000 ACME NYSE 9999 10001` and `COMPLETE 1000000`. `QUOTE 999999 ACME NYSE 9999 10005` then gets
  `ERR late`. After the next mark, a buy at 10002 at 1500000 is flagged against the offer that was replaced,
  with `exceptions=none`, though the server had been sent the new one in time for it. A quote that writes 0
  for an empty bid gets `ERR syntax`, with the same result.
- **Strangers can use up the room that's kept for feeds and reviews.** At 64M with 900,000 quotes, 3,000
  connections that each sent 4,000 bytes and no `LOGIN` made both feeds get `ERR down` until they left. With
  1.1 million quotes, 1,600 did that to `CLOSE` too. README.md does ask for a trusted network.
- **A token with a space in it is accepted at the start, but can never sign in.** `LOGIN` gets `ERR syntax`.
- **A feed that pauses for 30 s in the middle of a line is dropped, with no reply and no warning.** One that
  writes through a block buffer would do that in a quiet market. NOTES.md says that a client that has signed
  in is never dropped for being idle.

### What else I tried
- Failing writes during `CLOSE`, `NEXT` and `COMPLETE`, and then recovery, a kill or a clean stop, with a start
  while they still failed. Also failing writes with memory full of ordered quotes, symbols, executions,
  notes or notices. Queries went on, and nothing confirmed was lost.
- SIGTERM, SIGINT and SIGHUP while a feed streamed and two analysts closed alerts. Nothing confirmed was lost.
- Up to 200 execution feeds filling memory at the same moment, 500 analysts in line, who were served in
  order, and a feed that sends a line at a time with a million executions waiting.
- A log that nobody reads, which didn't stop feeds or reviews.
- Forty venues tied for the best price. Kills and clean stops never changed the one that an alert names.
- Up to 4,000 seconds of busy quotes with alerts in each. Their evidence stayed within README.md's sizes.
- Empty, repeated, oversized and JSON lists of names, and notes with joiners, invisible characters, or words
  that look like a request or an alert's fields.
