# Notes

## Open questions
1. **May one loss recover more than one limit?** Most treaties cap each loss at the limit. SPEC.md
   only leaves a loss uncovered "when no reinstatements remain", so here one large loss can use up
   several reinstatements.
2. **What is the premium rate a rate of?** A layer is loaded with no base premium, so the rate is
   taken as a percentage of the cover that's reinstated. A layer with a 10% rate on line that
   reinstates at 50% of its premium is loaded with 5%. All its reinstatements have that one rate,
   and there's no pro rata for time.
3. **Is premium due on a later loss that falls wholly within a reinstated limit?** Here it is. The
   "reinstated part" is taken to be whatever isn't paid from the original limit. Otherwise the
   premium would depend on how a claim was cut into payments.
4. **Is the retention taken from each loss?** Here it is, and each posting is a loss of its own. So
   a claim that's posted in two instalments bears the retention twice.
5. **Who may see and change which layers?** Each client signs in with a token for a role, and a role
   covers every layer. So any handler can reverse a colleague's entry, and a broker sees any layer.
6. **Should a weak token stop the desk from starting?** Here one under 16 bytes only logs a warning,
   and guesses from a private address are neither limited nor logged, so a four-digit token falls in
   a second. A token that's listed for two roles signs in to both, with no warning.
7. **Should the desk start if the end of its journal is damaged?** After a crash, the store can't
   tell that from a write that was cut short. So it sets that part aside, logs it and starts, even
   if the part held confirmed losses. Damage further back stops it. Only a second copy of the data
   would keep rule 6 through that, or through a lost disk.

## Rules that must always hold
1. Recoveries on a layer never exceed its limit times one plus its number of reinstatements.
2. The retained, paid and uncovered parts of a loss add up to the loss exactly, and nothing is
   uncovered while the layer has capacity left.
3. Premium is never charged on any part paid from the original limit. On the rest it's pro rata.
4. Reversing the latest entry restores capacity and premium to what they were before it.
5. Handlers who post at the same time see results that fit one order of their requests.
6. A loss that the desk has confirmed is never forgotten, and one that's sent again is never paid
   twice.
7. Only an underwriter loads a layer, and only a claims handler posts or reverses a loss.

## Other rules
- A loss that exactly exhausts a limit leaves it at 0. The next loss that needs cover reinstates it.
- A layer's total premium is rounded to the nearest cent, with halves up. A loss is charged the rise
  in that total, so equal losses can differ by a cent.
- A loss that's wholly retained or uncovered is still an entry, and becomes the latest.
- After a reversal, the entry before it is the latest, and can be reversed too.
- A reversed reference can't be used again on that layer, so a correction needs a new one.
- A layer can't be amended or removed. One that was loaded wrongly has to be loaded under a new name.
- Commands, names and references are case-sensitive.
- The connection is closed after a failed sign-in, an unknown command, an empty line or a line of
  over 1,024 bytes. It's also closed after 30 seconds of silence before sign-in, or 30 minutes after.
- A line has 30 seconds to arrive once it has begun. One that has no newline when its connection
  ends isn't carried out.
- A client that reads none of its replies for a minute is disconnected, once they back up.
- A token can't sign in if it has a space in it, or doesn't fit in a line.
- A rate may have a sign or an exponent, so `+10%` and `1e1%` both mean `10%`.
- After 30 wrong tokens, a public address gets `ERR too_many_tries`, with one more try every 2
  seconds. Private addresses aren't limited, and nor is a token of 16 bytes or more.
- There's room for about 3 connections for each MB of the memory limit, if there are enough file
  descriptors. After that, a new one takes the place of one that hasn't sent its first line, or gets
  `ERR too_many_connections`.
- Entries are kept for good, and in memory. Once 70% of that is used, less 4 MB and a little that's
  kept for each layer's reversals, new layers and losses get `ERR not_saved`. `SHOW` and `REVERSE`
  still work, however many connect, and a repeated request still gets `ALREADY`.
