# Notes

## Open questions
- **When has an execution's instant been seen in full?** The feeds are separate, so a quote can
  arrive after an execution that it applies to. Here each quote feed says how far it's complete, and
  an execution waits until all of them have passed its timestamp. So a silent feed delays every alert.
- **Does the execution's own venue count?** The spec says both "another venue's protected quote" and
  "every venue's quote". Here only other venues can be traded through.
- **What are an alert's venue and age?** Here they're the venue where the execution took place, and
  the time since the server raised the alert.
- **What if an analyst never finishes an alert?** "Each alert goes to one analyst", so it stays
  theirs, and nobody can reassign it.

## Rules that must always hold
1. An execution is compared with each venue's latest quote at or before its timestamp, and never
   with a later one, in whatever order the feeds arrive.
2. A quote is stale only when its age at the execution exceeds the cutoff, and a stale quote never
   causes an alert.
3. A buy is flagged exactly when its price is above the best fresh offer of another venue, and a sell
   exactly when its price is below the best fresh bid. No execution is flagged twice.
4. Each alert goes to one analyst.
5. Each alert receives one disposition, from that analyst, and it never changes.
6. Nothing that the server has confirmed is lost in a restart or a crash.
