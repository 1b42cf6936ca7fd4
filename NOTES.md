# Notes

## Open questions
- Must a feed that's ahead get half as far as it used to, even if its prices are over 2,147,483,647 ticks?
  It gets about a quarter as far. Such quotes take nearly three times the room, and rules 13 and 14 come first.
  It can also fall short of half when memory is mostly notices, or quotes that are evidence.
- Should a notice that's entered during an outage show on the backlog's alerts? It does, since they're raised
  after it. Without the outage, some would have been raised before it and wouldn't show it. Apart from that,
  only what depends on the order of arrival can differ under rule 14, such as ids and which tied venue is named.

## Rules that must always hold
1. An execution is compared with each venue's latest quote at or before its timestamp, and never
   with a later one, in whatever order the feeds arrive.
2. A quote is stale only when its age at the execution exceeds the cutoff, and a stale quote never
   causes an alert.
3. A buy is flagged exactly when its price is above the best fresh offer of another venue, and a sell
   exactly when its price is below the best fresh bid. No execution is flagged twice.
4. Each alert goes to one analyst, and is never passed to another.
5. Each alert receives one disposition, from that analyst or from a supervisor, and it never changes.
6. Nothing that the server has confirmed, including a self-help notice, is lost in a restart or a crash.
7. The record says truly who closed each alert, also after a restart or a crash.
8. An alert's evidence is the market as it stood at its execution, and in the second before, in whatever
   order the feeds arrived. It never changes, whatever later quotes, notices, settings, restarts or
   crashes come.
9. The evidence agrees with its alert: the best venue has a `through` line with that price and time,
   and no `through` line has a better price.
10. No exception keeps an alert from being raised or reviewed.
11. A `COMPLETE` never brings the server down, however many alerts it releases and however many venues
    they have.
12. Self-help only advises the analyst. The same executions raise the same alerts, whatever the notices say.
13. Work that the server has accepted never stops it from serving under the same memory limit, however many
    connections sent it, and also after a failed write or a restart.
14. A backlog that meets README.md's rule is judged in full, with no restart, and gives the same alerts and
    evidence as it would with no outage.

## Other rules
- Of two quotes with the same symbol, venue and timestamp, the one that arrives last stands.
- A venue's latest quote replaces both of its sides, so an empty side withdraws the earlier price.
- Locked and crossed quotes are protected like any others. An analyst can close such an alert as exempt.
- An execution that has no fresh quote from another venue raises no alert.
- An alert's venue is where the execution took place, and its age runs from when it was raised.
- If several venues share the best price, the alert names one of them.
- An execution is known by its time, venue and id together, so an id may be used again at another time.
- An execution's id may itself be `sweep`. Only a word after the id is the mark.
- A venue whose own bid is above its own offer makes the market `crossed`, unless it's stale.
- A venue is under self-help at an execution if its latest notice at or before that time says `on`, of
  those that were entered before the alert was raised. Of two for the same time, the last entered stands.
- A late or corrected notice gets `OK`, and changes no earlier alert, whose analyst isn't told.
- Sending an old notice again enters it anew, so it replaces a correction that has the same time.
- If the disk fails while a reply of 250 lines of evidence or more is being sent, it can end early with
  `ERR down`.
- `STATUS` doesn't count the quotes that are kept only as evidence.
- If an earlier build crashed, the alerts that its log raises again under `DATA_NEW_RULES=1` get evidence.
- A feed that resends a report after its `COMPLETE` was saved can get `ERR late`. The first copy stands.
- A note can't contain a tab, another control character or a mark that changes the text's direction.
  It gets `ERR syntax`, and the alert stays open.
- White space in a person's name includes the zero-width spaces U+200B and U+FEFF, but not the joiners
  that some scripts need. A start that's refused for a name exits with 2, shows no name or token, and
  changes nothing that's saved.
- An alert keeps the names that it was saved with, so an old one can still have a name with a space.
- A new cutoff applies to the executions that are judged after the restart that sets it.
- Starting without a quote feed's name releases the executions that were waiting for it, and a new
  feed can't send quotes from before the time that the others had all completed. That's so even if the
  server then fails to listen.
- When memory is short, quotes and executions are refused with `ERR down`. The feed with the earliest
  `COMPLETE` is refused last, so that it can catch up and free memory. Lines that arrive together, up to
  1,000, are refused together if they wouldn't all fit.
- Quotes that have been dropped give their room back, so a restart makes little more.
- Reviews go on until notes and notices have used another 5%, and then `CLOSE` and `SELFHELP` are refused too.
  `NEXT`, `SHOW`, `EVIDENCE`, `OPEN`, `STATUS` and a `COMPLETE` that's sent by itself always go on.
- A client that has signed in is never dropped for being idle. One that closes its sending side
  while it waits for an alert leaves the line.
- An analyst who is waiting on several connections gets their alert on all of them.
- One name may be both an analyst's and a supervisor's. The record has the role that they signed in
  with, so they can be an alert's `analyst` and its `supervisor`.
- The log has a line for each alert and each disposition, without its note, and warns of refused
  reports. A crash, a disk failure or a stalled reader of the log can lose lines, so `SHOW` is the record.
- A feed that has signed in and gets `ERR syntax` or `ERR too_long` is warned of too, with that word as the
  reason and a count of 1. The log never shows the line, which could hold a token.
- The log's line for a disposition names the analyst, and also the supervisor if one recorded it.
- The log has a line for each accepted notice, even a repeat, and can lose it as it can the others. It's
  the only place that names the notice's supervisor.
