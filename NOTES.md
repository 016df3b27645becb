# Notes

## Rules that must always hold
1. Recoveries on a layer never exceed its limit times one plus its number of reinstatements.
2. The retained, paid and uncovered parts of a loss add up to the loss exactly. An event's payments
   bear the retention once between them, earliest first, and never recover more than the cap. A
   posting that names no event is an event by itself. While the layer has capacity left, nothing is
   uncovered but what takes an event's total loss beyond the retention plus the cap.
3. With no other entry between them, an event's payments come to the same retained, paid, uncovered
   and premium as one payment of their sum.
4. No posting starts an event that differs only in letter case from a standing one on its layer.
5. Premium is never charged on any part paid from the original limit. It's due on all that's paid
   beyond that limit, and the rate is a percentage of that reinstated cover.
6. Reversing the latest entry restores capacity and premium to what they were before it. It restores
   its event too, less any payments that have been reversed since. Reversing an older entry leaves
   capacity, total premium and every other entry's split as they were.
7. A reversed entry never comes back, as the latest or in its event's totals, whichever version
   wrote the data.
8. Handlers who post at the same time see results that fit one order of their requests.
9. A loss that's sent again is never paid twice. One that the desk has confirmed is never forgotten,
   unless the disk loses or damages it. Damage at the journal's end is set aside and logged, and
   damage before an intact record or mark makes the desk exit with 4.
10. Only an underwriter loads a layer, and only a claims handler posts or reverses a loss.
11. The desk exits with 2 rather than start with a token that's under 16 bytes, or that signs in to
    two roles. It then shows no token, and leaves the saved data just as it was.
12. A desk that says it's listening answers `LOGIN`, `SHOW`, `EVENTS` and repeats, and never refuses
    a reversal for lack of memory. If its limit is too small for that, it exits with 2, and loses
    nothing. The limit that it was filled under is never too small, unless a version before ac99e79
    filled it.

## Other rules
- A role covers every layer. So any handler can reverse a colleague's entry, and a broker sees any
  layer.
- A layer can't be amended or removed. One that was loaded wrongly has to be loaded under a new
  name.
- A loss that exactly exhausts a limit leaves it at 0. The next loss that needs cover reinstates it.
- A layer's total premium is rounded to the nearest cent, with halves up. A loss is charged the rise
  in that total, so equal losses can differ by a cent.
- A loss that's wholly retained or uncovered is still an entry, and becomes the latest.
- A split's `over_cap` is as of its posting. It isn't lowered when an older, uncovered payment on
  its event is reversed.
- A `POST` under a reversed reference gets `ERR reversed`, whatever its amount or event. One under a
  reference that's in use never gets `ERR event_too_large` or `ERR similar_event`.
- Once all of an event's payments are reversed, its name can be used again, and it starts afresh.
- Two spellings of an event that an earlier version saved both take payments, each with its own
  retention and cap. Once all of one's payments are reversed, it's refused while the other stands.
- Commands, names and references are case-sensitive.
- A line with a word too many gets `ERR wrong_arguments`, whatever else is wrong with its arguments.
- A rate may have a sign or an exponent, so `+10%` and `1e1%` both mean `10%`.
- A connection is closed after 30 seconds of silence before sign-in, or 30 minutes after.
- A line has 30 seconds to arrive once it has begun. One that has no newline when its connection
  ends isn't carried out.
- A client that reads none of its replies for a minute is disconnected, once they back up.
- A token can't sign in if it has a space in it, or doesn't fit in a line.
- After 30 wrong tokens, a public address gets `ERR too_many_tries`, with one more try every 2
  seconds. Private addresses aren't limited, and nor is a token of 16 bytes or more.
- There's room for about 3 connections for each MB of the memory limit, if there are enough file
  descriptors. After that, a new one takes the place of one that hasn't sent its first line, or gets
  `ERR too_many_connections`.
- New layers and losses stop at 70% of the memory limit, less 4 MB and a little that's kept for each
  layer's reversals.
- The first request that's refused for lack of memory is logged at once, and then one a minute at
  most, whoever sent them.
