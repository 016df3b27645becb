# Treaty Capacity Desk

A TCP server that keeps the cover that's left on each layer of an excess-of-loss treaty.
Underwriters load the layers, and claims handlers post paid losses. Each reply gives the loss's
split, the reinstatement premium and the remaining capacity, in whole cents.

## Running it

    stet build
    export UNDERWRITERS=uma:example-underwriter-token HANDLERS=hal:example-handler-token
    tmp/main --listen 127.0.0.1:7000 --data data

`UNDERWRITERS`, `HANDLERS` and the optional `BROKERS` each hold comma-separated `name:token` pairs.
Each may instead be a JSON object, as in `{"token":"name"}`. Use 16 random bytes or more for a real
token. If a token is under 16 bytes, or is in two of the settings, the desk says where and exits
with 2, before it listens or touches its data. Someone who holds two roles needs a token for each.

Nothing is encrypted, so keep the desk on a private network or behind a tunnel. SIGTERM stops it,
and the folder that `--data` names has all its state.

After the first start, set `DATA_THERE=1`, and the desk won't start if its data is missing. Without
that, a mistyped folder gives an empty desk, which would pay the same losses again. The desk makes
no backups by itself (`stet doc BACKUPS`). Its memory limit is the machine's, or `STET_MEMORY` if
that's set, as in `STET_MEMORY=2G` ([if it needs more](#if-it-needs-more-memory)).

Data from before events and caps opens as it is. Once they've been used, that older program won't
start on it. Don't go back to an earlier program once an older entry has been reversed, either. It
would start, but could make that entry the latest. If it has, this version puts that right before it
listens, and logs the layer's name. It doesn't start if it can't save the correction.

In another bash shell, load a layer of $10 in excess of $1, with two reinstatements at 10%, and post
two losses:

    desk() { exec 3<> /dev/tcp/127.0.0.1/7000; printf '%s\n' "$@" >&3; head -n $# <&3; }
    desk 'LOGIN underwriter example-underwriter-token' 'LOAD cat 100 1000 2 10%'
    desk 'LOGIN handler example-handler-token' 'POST cat storm 800' 'POST cat flood 600'

The second loss straddles the limit, so the last reply is:

    OK retained=100 paid=500 uncovered=0 within_limit=300 past_limit=200 reinstated=200 premium=20 limit_left=800 reinstatements_left=1 capacity=1800 total_premium=20 latest=flood

## What an underwriter should know
These four rules decide the money, and a treaty's wording may differ. The examples are in cents, on
a layer of 1,000 in excess of 100, with two reinstatements at 10%.

- **Without a cap, one event may use several limits.** A loss of 5,000 recovers 3,000, which is the
  limit and both reinstatements. Most treaties stop each event at the limit. For that, load the
  layer as `LOAD cat 100 1000 2 10% cap=1000`, and the same loss recovers 1,000. The rest is
  uncovered, uses no capacity and costs no premium. A cap may be above or below the limit, and can't
  be added or changed later.
- **The rate is a percentage of the cover that's reinstated,** and not of the layer's premium. So
  reinstating 200 costs 20. Load a layer that has a 10% rate on line, and reinstates at 50% of its
  premium, with `5%`. All its reinstatements have that one rate, and there's no pro rata for time.
- **Premium is due on all that's paid beyond the original limit,** even for a later loss that falls
  wholly within a reinstated limit. After a loss of 1,300, one of 600 is paid 500 and charged 50.
- **Each event bears the retention once.** A claim of 800 recovers 700, whether it's posted whole or
  as two instalments of 400 on one event. But a posting that names no event is an event by itself,
  so without the name those instalments recover 600.

## What a handler should know
Post every instalment of a claim under a new reference, and with the same `event=name`. The event's
payments then share one retention, earliest first, and one cap. The rest is paid from the layer's
cover as it stands when each arrives, so other events may come in between. On the layer
`LOAD wind 500 1000 2 10% cap=1000`:

| Request | The reply has |
|-|-|
| `POST wind p1 400 event=ana` | `retained=400 paid=0` |
| `POST wind p2 400 event=ana` | `retained=100 paid=300` |
| `SHOW wind event=ana` | `retention_left=0 can_pay=700` |
| `POST wind p3 900 event=ana` | `paid=700 uncovered=200`, and `over_cap=200` |
| `EVENTS wind` | `OK ana` |

**Look for a colleague's name with `EVENTS` before you start an event.** If the reply has ten names,
ask for more with `after=` and the last of them. While `ana` has a standing payment, a posting that
would start `Ana` on that layer gets `ERR similar_event`. But the desk can't know about any other
misspelling, such as `anna`, or a name that you forgot to give. **Each of those is another event,
with a retention and a cap of its own,** so one storm can then recover more than the cap.

`SHOW` and `EVENTS` are case-sensitive. An event belongs to one layer, and has nothing to do with a
reference of the same name.

A posting can't be changed or moved to another event. Reverse it, and post it under a new reference.

### Which entries you can reverse
- **The layer's latest entry,** whatever it paid. The newest one that still stands then becomes the
  latest.
- **An older entry whose split has `paid=0`,** whether it was retained, uncovered or some of each.
  The layer's capacity, premium and latest entry stay as they are, and so does every other split.
  But if it bore some of a named event's retention, it has to stay while a later payment on that
  event has anything paid or uncovered. So `p1` above can't be reversed: `p2` only recovered 300
  because `p1` had borne 400 of the retention.

Any other entry gets `ERR not_latest`. Reverse the later entries first, newest first, and post them
again under new references.

A reversed entry leaves its event's totals, so the event's next payment bears any retention that it
had borne. An event with no standing payment left is gone from `SHOW` and `EVENTS`.

## The protocol
A request is one line of words, and gets one line in reply.

| Request | Who may send it | What it does |
|-|-|-|
| `LOGIN role token` | anyone, as the first line | Signs in as `underwriter`, `handler` or `broker` |
| `LOAD layer retention limit reinstatements rate% [cap=amount]` | underwriter | Adds a layer. The cap is the most that it pays for one event |
| `POST layer reference loss [event=name]` | handler | Posts a paid loss, under a reference of your choice, as a payment on that event |
| `REVERSE layer reference` | handler | Reverses the layer's latest entry, or [an older one that paid nothing](#which-entries-you-can-reverse) |
| `SHOW layer` | every role | Gives the layer's cover |
| `SHOW layer event=name` | every role | Gives the event's totals |
| `EVENTS layer [after=name]` | every role | Gives the first ten events that have a standing payment, in byte order, or the first ten after that name, which needn't exist |

- A word in brackets may be left out. A payment is *standing* until it's reversed.
- Amounts are whole cents, up to 10^15, and so is an event's total loss. A limit, a cap or a loss is
  at least 1.
- A layer has up to 1,000 reinstatements. Its rate is from `0%` to `100%`, with up to four decimals.
- A reference, or the name of a layer or an event, is 1 to 64 ASCII letters, digits or `-_./`, and
  begins with a letter or a digit.

A reply begins with `OK`, `ALREADY` or `ERR`. `OK` means that the change is on disk, though it can
still be lost [if the journal is damaged](#if-the-journal-is-damaged). `ALREADY` means that the same
request, with the same event or cap if any, was carried out earlier, and nothing has changed this
time. So after no reply, or `ERR outcome_unknown`, just send the request again. Any other `ERR`
changes nothing.
`ERR not_saved` means that the server can't take the request for now, as when its disk is full, and
says nothing about an earlier try. src/refusal.stet lists the reasons for refusing a request.

Reversing the latest entry passes over the reversed ones just before it, once. That takes about a
second for each million of them, and other requests wait meanwhile. Starting an event takes
a few steps, however many the layer has. But it can take one for each event that begins with the
same letters in another mix of cases, or a quarter of a second for 100,000 of those.

The replies to `POST` and `REVERSE` give that entry's split:

| Field | Meaning |
|-|-|
| `retained`, `paid`, `uncovered` | What the insurer keeps, what the layer pays, and what's over the cap or it had no capacity for |
| `within_limit`, `past_limit` | `paid`, divided at the point where the limit in force ran out |
| `reinstated` | The part of `paid` that came from reinstated limits and not the original one |
| `premium` | The reinstatement premium on that part |
| `over_cap` | Only on a capped layer: the part of `uncovered` that lies beyond the retention plus the cap, whatever capacity was left |

For a payment on a named event, `event`, `event_loss` and `event_paid` come next. They're its name
and its totals as they now stand, even in an `ALREADY`.

They end with the layer's cover as it now stands, as do the replies to `LOAD` and `SHOW`:

| Field | Meaning |
|-|-|
| `limit_left`, `reinstatements_left` | What's left of the limit in force, and how often it can be restored |
| `capacity` | All that the layer can still pay |
| `total_premium` | The premium on all of its entries that haven't been reversed |
| `cap` | The most that it pays for one event, if it has a cap |
| `latest` | Its newest standing entry, if there is one |

`SHOW layer event=name` gives these, or `ERR no_such_event` if the event has no standing payment:

| Field | Meaning |
|-|-|
| `payments` | How many standing payments it has |
| `loss`, `retained`, `paid`, `uncovered`, `premium` | Their totals |
| `retention_left` | What the event has still to bear of the retention |
| `can_pay` | The most that the layer could still pay on it, given its capacity, its cap and the limit on an event's total loss |

## If it needs more memory
The desk keeps every entry in memory. It stops taking new layers and losses at about 70% of its
limit, and they get `ERR not_saved`. Everything else still works, including reversals, and it can be
restarted under the same limit.

If its limit is too small to serve its data, it exits with 2 before it listens, and says so:

    error: the desk needs more memory for its 20 MB of data, so raise its limit (STET_MEMORY)

Nothing is lost. **Start it again on the same folder, with a higher `STET_MEMORY`,** and give its
machine or container at least that much. Twice the size in that message, plus 8 MB, usually leaves
room for new losses too. The desk has to read its data before it can tell, so in a container that's
too small for even that, it's killed without the message.

The limit that a desk was filled under is enough to start it, with one exception. Versions before
commit ac99e79 kept less memory free, so data that one of them filled may get exit 2 under its old
limit. It loses nothing, and the cure is a higher limit.

A nearly full desk may log `memory is short`, and rewrite its journal before it listens. That start
takes longer, and needs disk space for another copy of the data. With little memory to spare, the desk
may admit as few as a quarter of its usual connections.

## If the journal is damaged
The desk keeps one copy of each change, in a journal in its data folder. After a crash, damage
at the journal's end looks like a write that was cut short. So the desk sets that part aside and
starts without it, **even if it held requests that got `OK`.** The log then has a line like this:

    journal: state has 1888 valid bytes. The 146 bytes after them weren't complete lines, so they're being removed. They were saved in state.torn

That file is in the data folder. If whole records have vanished from the end and left nothing to set
aside, there's no such line, so after trouble with the disk, compare `SHOW` with the last replies.

To recover, send the recently confirmed requests again, in their first order, and include each
`LOAD` and `REVERSE`. Do that before anyone posts a new loss, since the order decides the splits. A
request that was lost is carried out again. One that was kept changes nothing, and gets `ALREADY`,
or `ERR reversed` for a loss that has since been reversed.

Where the desk can tell that a damaged record was once whole, it doesn't start. That's so after a
clean stop, or if anything that was saved later is intact, such as the mark that the store usually
puts after its last record. It logs `the journal is damaged` and exits with 4, and then it needs a
backup.

## How far it's checked
**Proved** of a layer's arithmetic:
- Recoveries on a layer never exceed its limit times one plus its reinstatements.
- The retained, paid and uncovered parts of a loss add up to the loss. What's left of its event's
  retention comes first. What takes the event beyond the retention plus the cap is uncovered, and
  nothing else is until the layer has paid its limit and every reinstatement.
- Two payments in a row on one event come to the same retained, paid, uncovered and premium as one
  payment of their sum. That holds from any state, so it extends to any number of them.
- No payment recovers more than its event's `can_pay`, and the largest that it can take recovers
  just that.
- No premium is due until the original limit is used up. A loss's premium is within a cent of the
  rate times its reinstated part, and a layer's total is right to the nearest cent.

**Proved** of what each request does to the desk:
- A new loss on a loaded layer is split by those rules and becomes the layer's latest entry, unless
  its event's total loss would be over 10^15, or it would start an event that differs only in letter
  case from a standing one on that layer.
- A reference is paid at most once on a layer. A repeat with the same amount and event gets the
  first split again, unless it was reversed.
- The latest entry can always be reversed, and the newest one that still stands becomes the latest.
- That puts the layer's capacity and premium back to what they were before the posting, whatever
  was done in between. Its entries and events go back too, except that an older entry that has
  since been reversed stays reversed, and stays out of its event.
- An older standing entry can be reversed if it paid nothing, with
  [the one exception for its event's retention](#which-entries-you-can-reverse). Any other gets
  `ERR not_latest`.
- Reversing an older entry leaves the layer's capacity, premium and latest entry as they were.
- A reversal takes just its entry's split out of its event's totals, and never crashes the desk.
- A new layer starts with all of its cover, and `SHOW` gives a layer or an event as it stands.
- `EVENTS` gives the layer's first ten events in order, or the first ten after a name, and skips
  none.
- A request leaves other layers, entries and events alone. One that's repeated, or that these rules
  refuse, changes nothing.

**Proved** of every change that's saved, including any kind that a later version adds:
- A layer is never removed or given other terms, and an entry only changes by being reversed.
- A layer's recoveries and its premium are the sums over its entries that haven't been reversed.
- An event, named or not, bears the retention once at most, and never recovers more than the cap.
- A named event's totals are the sums over its standing payments, and it's only kept while it has
  one.
- No event is started that differs only in letter case from a standing one on its layer.
- A reversed entry is never the latest.

The first three are also checked as the desk runs, and a change that breaks one isn't saved.

**Proved** of the data at startup, whichever version wrote it: every layer whose latest entry has
been reversed is found. Correcting one makes its newest standing entry the latest, and changes
nothing else. That each is corrected and saved is only tested.

**Proved** of a connection:
- A `LOAD` is only carried out once an underwriter's token has been accepted on it, and a `POST` or
  a `REVERSE` once a handler's has. The only other code that uses the store's `change` or `write` is
  the correction at startup.
- A request is only carried out when its whole line has arrived, and with the arguments that were
  read from that line.

**Proved** of the tokens: no token signs in to two roles. Reading them from the settings is only
tested.

**Where the proofs stop:**
- **They take saved data on trust,** apart from that check at startup. The rules about reversals,
  named events and a layer's sums are proved for a desk that started empty and was only changed by
  this version. For data that an earlier version wrote, they're only tested, and going back to an
  earlier version can break them.
- They don't say that a change gets saved, or anything about memory. A full disk can still refuse a
  change, even a reversal of the latest entry.
- They follow a request into the desk's queue, and from there to the desk. That the queue is joined
  to the desk, and that the client is sent the desk's answer, is only tested.
- They take the library's store, queue, line reader and comparison of tokens on trust.

**Only tested:**
- Reading a line's words and numbers, and writing the replies. The tests compare replies with a
  plain model that pays a cent at a time.
- That concurrent requests fit one order.
- That after an older entry is reversed, the others have the retained, paid, uncovered and premium
  that they'd have had without it. The model posts them all again to see.
- That data from before events and caps opens, and gives the replies that it did. test/old-desk/ has
  a journal from then.
- That data with two spellings of an event, or a reversed latest entry, gives the right replies.
  test/two-spellings/ and test/reversed-latest/ have such journals.
- That a confirmed `LOAD`, `POST` or `REVERSE` survives a crash, a power loss, a full disk or a
  failed sync, and that `ERR not_saved` changes nothing.
- What happens when the journal is damaged, and that sending requests again restores a lost end.
- That each setting's tokens sign in to its role, that no token is logged or saved, and the limits
  on wrong tokens, connections and silence.
- That a token under 16 bytes stops the start, and that a start that's refused for its tokens exits
  with 2, shows none of them and leaves the data alone.
- That refusals for lack of memory are logged once a minute at most. slow/full-for-a-minute.sh waits out a
  real minute, and is run by hand.
- That `SHOW`, `EVENTS`, `REVERSE` and a repeated `POST` still work when memory is nearly full, even
  with as many connections as the server admits.
- That a full desk starts under the limit that it was filled under. That under a lower one, it
  either exits with 2 and loses nothing, or answers everything and makes every reversal. Its margins
  for that were measured, on Linux. slow/large-and-restarted.sh tries larger desks, and is run by hand.
