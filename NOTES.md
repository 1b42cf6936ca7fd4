# Notes

## Rules that must always hold
1. An execution is compared with each venue's latest quote at or before its timestamp, and never
   with a later one, in whatever order the feeds arrive.
2. A quote is stale only when its age at the execution exceeds the cutoff, and a stale quote never
   causes an alert.
3. A buy is flagged exactly when its price is above the best fresh offer of another venue, and a sell
   exactly when its price is below the best fresh bid. No execution is flagged twice.
4. Exceptions, including self-help, only advise the analyst. The same executions raise the same alerts
   whatever the notices say, and no exception keeps an alert from being raised or reviewed.
5. Each alert goes to one analyst, and is never passed to another.
6. Each alert receives one disposition, from that analyst or from a supervisor. The record says truly
   who closed it, and never changes.
7. An alert's evidence is the market as it stood at its execution, and in the second before, in whatever
   order the feeds arrived. It never changes, whatever later quotes, notices, settings, restarts or
   crashes come.
8. The evidence agrees with its alert: the best venue has a `through` line with that price and time,
   and no `through` line has a better price.
9. Nothing that the server has confirmed is lost or altered in a restart or a crash.
10. Work that the server has accepted never stops it from serving under the same memory limit, however many
    connections sent it, and also after a failed write or a restart. So a `COMPLETE` never brings it down,
    however many alerts it releases and however many venues they have.
11. A backlog that meets README.md's rule for catching up is judged in full, with no restart, and gives the
    same alerts and evidence as it would with no outage. There are two exceptions:
    - A notice that's entered during the outage shows on the backlog's alerts, since they're raised after it.
    - What depends on when reports arrive can differ, such as an alert's id, the time that it was raised
      and which tied venue it names.

## Other rules
**Quotes and executions**
- A quote replaces both sides of its venue's last, so an empty side withdraws the earlier price. Of two with
  the same symbol, venue and timestamp, the one that arrives last stands.
- Locked and crossed quotes are protected like any others. One venue whose bid is above its own offer is
  enough to make the market `crossed`.
- If several venues share the best price, the alert names one of them.
- An execution's id may be used again at another time or venue. It may itself be `sweep`, since only a word
  after the id is the mark.
- A feed that resends a report after its `COMPLETE` was saved can get `ERR late`. The first copy stands.
- Starting without a quote feed's name releases the executions that were waiting for it, and a new
  feed can't send quotes from before the time that the others had all completed. That's so even if the
  server then fails to listen.
- `STATUS` doesn't count the quotes that are kept only as evidence.

**Reviews**
- An analyst who is waiting on several connections gets their alert on all of them. A connection that
  closes its sending side while it waits leaves the line.
- A note can't contain a tab, another control character or a mark that changes the text's direction.
  It gets `ERR syntax`, and the alert stays open.
- One name may be both an analyst's and a supervisor's. The record has the role that they signed in
  with, so they can be an alert's `analyst` and its `supervisor`.
- White space in a person's name includes the zero-width spaces U+200B and U+FEFF, but not the joiners
  that some scripts need. A start that's refused for a name exits with 2, shows no name or token, and
  changes nothing that's saved.
- Sending an old notice again enters it anew, so it replaces a correction that has the same time. No
  analyst is told of a notice that came too late for their alert.
- If the disk fails while a reply of 250 lines of evidence or more is being sent, it can end early with
  `ERR down`.
- If a build from before there was evidence crashed, the alerts that its log raises again under
  `DATA_NEW_RULES=1` get evidence.

**Memory**
- A quote, an execution, a `CLOSE` or a `SELFHELP` that doesn't fit its share gets `ERR down`.
- Lines that arrive together, up to 1,000, are refused together if they wouldn't all fit. `NEXT`, `SHOW`,
  `EVIDENCE`, `OPEN`, `STATUS` and a `COMPLETE` that's sent by itself are never refused for memory.
- The slowest feed is the one with the earliest `COMPLETE`, of either kind.
- Quotes that have been dropped give their room back, so a restart makes little more.
- A feed that's ahead gets at least half as far as it did before room was kept for catching up. It may get
  less when memory is mostly notices or evidence, and gets about a quarter as far if its prices are over
  2,147,483,647 ticks.

**The log**
- It has a line for each alert, each disposition and each accepted notice, even a repeat. A crash, a disk
  failure or a stalled reader of the log can lose lines, so `SHOW` is the record.
- A disposition's line names the analyst, and also the supervisor if one recorded it, and leaves out the
  note. A notice's line is the only place that names its supervisor.
- It warns of a feed's refused reports, with the refusal's word and a count. That includes `syntax` and
  `too_long` once the feed has signed in. It never shows the line, which could hold a token.
