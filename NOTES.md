# Notes

## Open questions
- Must a desk start under its old limit if a version before ac99e79 filled it? Those versions kept
  less memory free, so their data may leave too little to keep rule 15, and the desk then exits with
  2 until its limit is raised. That was so at 16M and 32M, and for the first release at 64M too.
  Desks that were filled by any later version do start.

## Rules that must always hold
1. Recoveries on a layer never exceed its limit times one plus its number of reinstatements.
2. The retained, paid and uncovered parts of a loss add up to the loss exactly. An event's payments
   bear the retention between them, earliest first, and a posting that names no event is an event by
   itself. While the layer has capacity left, nothing is uncovered but what takes an event's total
   loss beyond the retention plus the cap. So without a cap, one event may use several limits.
3. Premium is never charged on any part paid from the original limit. It's due on all that's paid
   beyond that limit, and the rate is a percentage of that reinstated cover.
4. Reversing the latest entry restores capacity and premium to what they were before it. It restores
   its event too, less any payments that have been reversed since.
5. Handlers who post at the same time see results that fit one order of their requests.
6. A loss that's sent again is never paid twice. One that the desk has confirmed is never forgotten,
   unless the disk loses or damages it. If the end of the journal is damaged, the desk sets that
   part aside, logs it and starts. A last record whose mark is intact isn't the end, so damage to it
   makes the desk exit with 4. Whole records that vanish from the end may leave nothing in the log.
7. Only an underwriter loads a layer, and only a claims handler posts or reverses a loss.
8. A running desk has no token under 16 bytes, and no token that signs in to two roles. It exits
   with 2 rather than start with one.
9. A start that's refused for its tokens leaves the saved data just as it was, and shows no token.
10. An event bears the retention once at most, and never recovers more than the cap.
11. With no other entry between them, an event's payments come to the same retained, paid, uncovered
    and premium as one payment of their sum.
12. Reversing an older entry leaves capacity, total premium and every other entry's split as they
    were.
13. A reversed entry never comes back, as the latest or in its event's totals, whichever version
    wrote the data.
14. No posting starts an event that differs only in letter case from a standing one on its layer.
15. A desk that says it's listening answers `LOGIN`, `SHOW`, `EVENTS` and repeats, and never refuses
    a reversal for lack of memory. If its limit is too small for that, it exits with 2, and loses
    nothing.
16. A desk starts under the limit that it was filled under, apart from the open question above.

## Other rules
- A role covers every layer. So any handler can reverse a colleague's entry, and a broker sees any
  layer.
- A loss that exactly exhausts a limit leaves it at 0. The next loss that needs cover reinstates it.
- A layer's total premium is rounded to the nearest cent, with halves up. A loss is charged the rise
  in that total, so equal losses can differ by a cent.
- A loss that's wholly retained or uncovered is still an entry, and becomes the latest.
- When the latest entry is reversed, the newest one that still stands becomes the latest.
- An older entry can be reversed if it paid nothing. But one that bore some of its event's retention
  gets `ERR not_latest` while a later payment on that event has anything paid or uncovered.
- A split's `over_cap` is as of its posting. It isn't lowered when an older, uncovered payment on
  its event is reversed.
- A reversed reference can't be used again on that layer, so a correction needs a new one. A
  `POST` under it gets `ERR reversed`, whatever its amount or event.
- Once all of an event's payments are reversed, its name can be used again, and it starts afresh.
- A `POST` under a reference that's in use never gets `ERR event_too_large` or
  `ERR similar_event`, since it isn't new.
- Two spellings of an event that an earlier version saved both take payments, each with its own
  retention and cap. Once all of one's payments are reversed, it's refused while the other stands.
- A line with a word too many gets `ERR wrong_arguments`, whatever else is wrong with its arguments.
- A missing data folder gives an empty desk and a warning, unless `DATA_THERE=1` is set.
- A layer can't be amended or removed. One that was loaded wrongly has to be loaded under a new
  name.
- Commands, names, references and events are case-sensitive, apart from rule 14.
- The connection is closed after a failed sign-in, an unknown command, an empty line or a line of
  over 1,024 bytes. It's also closed after 30 seconds of silence before sign-in, or 30 minutes
  after.
- A line has 30 seconds to arrive once it has begun. One that has no newline when its connection
  ends isn't carried out.
- A client that reads none of its replies for a minute is disconnected, once they back up.
- A token can't sign in if it has a space in it, or doesn't fit in a line.
- A rate may have a sign or an exponent, so `+10%` and `1e1%` both mean `10%`.
- After 30 wrong tokens, a public address gets `ERR too_many_tries`, with one more try every 2
  seconds. Private addresses aren't limited, and nor is a token of 16 bytes or more.
- There's room for about 3 connections for each MB of the memory limit, if there are enough file
  descriptors. After that, a new one takes the place of one that hasn't sent its first line, or gets
  `ERR too_many_connections`. A desk that starts with little memory to spare may have room for only
  a quarter as many.
- Entries are kept for good, and in memory. Once 70% of that is used, less 4 MB and a little that's
  kept for each layer's reversals, new layers and losses get `ERR not_saved`. `SHOW`, `EVENTS`
  and `REVERSE` still work, however many connect, and a repeated request still gets `ALREADY`.
- The first request that's refused for lack of memory is logged at once, and then one a minute at
  most, whoever sent them.
