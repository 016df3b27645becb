# Treaty Capacity Desk

The desk tells reinsurance brokers and insurers how much cover is left on each layer of an
excess-of-loss treaty. Underwriters load each layer's terms, and claims handlers post paid losses.
The desk splits each loss into what the insurer retains, what the layer pays and what's uncovered.
When a loss runs past the limit, it reinstates the limit and works out the premium for that.

It's a TCP server, and each request and reply is one line of text. All amounts are whole cents.

## Post a first loss
Build the desk, and start it with a token for an underwriter and one for a claims handler:

    stet build
    export UNDERWRITERS=uma:example-underwriter-token HANDLERS=hal:example-handler-token
    tmp/main --listen 127.0.0.1:7000 --data data

Once it says that it's listening, open another bash shell. These lines load a layer of $10 in excess
of $1, with two reinstatements at 10%, and then post two losses to it:

    desk() { exec 3<> /dev/tcp/127.0.0.1/7000; printf '%s\n' "$@" >&3; head -n $# <&3; }
    desk 'LOGIN underwriter example-underwriter-token' 'LOAD cat 100 1000 2 10%'
    desk 'LOGIN handler example-handler-token' 'POST cat storm 800' 'POST cat flood 600'

Each request gets one reply:

    OK
    OK limit_left=1000 reinstatements_left=2 capacity=3000 total_premium=0
    OK
    OK retained=100 paid=700 uncovered=0 within_limit=700 past_limit=0 reinstated=0 premium=0 limit_left=300 reinstatements_left=2 capacity=2300 total_premium=0 latest=storm
    OK retained=100 paid=500 uncovered=0 within_limit=300 past_limit=200 reinstated=200 premium=20 limit_left=800 reinstatements_left=1 capacity=1800 total_premium=20 latest=flood

The layer paid 500 of the flood. The first 300 used up its limit, and the other 200 came from a
reinstated limit, at a premium of 20.

Press Ctrl-C to stop the desk. Read [Running a real desk](#running-a-real-desk) before you trust it
with real losses.

## What an underwriter should know
These four rules decide the money, and a treaty's wording may differ. The examples are in cents, on
a layer of 1,000 in excess of 100, with two reinstatements at 10%.

- **Without a cap, one event may use several limits.** A loss of 5,000 recovers 3,000, which is the
  limit and both reinstatements. Most treaties stop each event at the limit. For that, load the
  layer as `LOAD cat 100 1000 2 10% cap=1000`, and the same loss recovers 1,000. The rest is
  uncovered, uses no capacity and costs no premium. A cap may be above or below the limit, and can't
  be added or changed later.
- **The rate is a percentage of the cover that's reinstated,** and not of the layer's premium. So
  reinstating 200 costs 20. Load a layer that has a 10% rate on line, and reinstates at 50% of its
  premium, with `5%`. All its reinstatements have that one rate, and there's no pro rata for time.
- **Premium is due on all that's paid beyond the original limit,** even for a later loss that falls
  wholly within a reinstated limit. After a loss of 1,300, one of 600 is paid 500 and charged 50.
- **Each event bears the retention once.** A claim of 800 recovers 700, whether it's posted whole or
  as two instalments of 400 on one event. But a posting that names no event is an event by itself,
  so without the name those instalments recover 600.

## What a handler should know
Post every instalment of a claim under a new reference, and with the same `event=name`. The event's
payments then share one retention, earliest first, and one cap. The rest is paid from the layer's
cover as it stands when each arrives, so other events may come in between. On the layer
`LOAD wind 500 1000 2 10% cap=1000`:

| Request | The reply has |
|-|-|
| `POST wind p1 400 event=ana` | `retained=400 paid=0` |
| `POST wind p2 400 event=ana` | `retained=100 paid=300` |
| `SHOW wind event=ana` | `retention_left=0 can_pay=700` |
| `POST wind p3 900 event=ana` | `paid=700 uncovered=200`, and `over_cap=200` |
| `EVENTS wind` | `OK ana` |

**Look for a colleague's name with `EVENTS` before you start an event.** If the reply has ten names,
ask for more with `after=` and the last of them. While `ana` has a standing payment, a posting that
would start `Ana` on that layer gets `ERR similar_event`. But the desk can't know about any other
misspelling, such as `anna`, or a name that you forgot to give. **Each of those is another event,
with a retention and a cap of its own,** so one storm can then recover more than the cap.

`SHOW` and `EVENTS` are case-sensitive. An event belongs to one layer, and has nothing to do with a
reference of the same name.

A posting can't be changed or moved to another event. Reverse it, and post it under a new reference.

### Which entries you can reverse
- **The layer's latest entry,** whatever it paid. The newest one that still stands then becomes the
  latest.
- **An older entry whose split has `paid=0`,** whether it was retained, uncovered or some of each.
  The layer's capacity, premium and latest entry stay as they are, and so does every other split.
  But if it bore some of a named event's retention, it has to stay while a later payment on that
  event has anything paid or uncovered. So `p1` above can't be reversed: `p2` only recovered 300
  because `p1` had borne 400 of the retention.

Any other entry gets `ERR not_latest`. Reverse the later entries first, newest first, and post them
again under new references.

A reversed entry leaves its event's totals, so the event's next payment bears any retention that it
had borne. An event with no standing payment left is gone from `SHOW` and `EVENTS`.

## The protocol
### Requests
A request is one line of words, and gets one line in reply.

| Request | Who may send it | What it does |
|-|-|-|
| `LOGIN role token` | anyone, as the first line | Signs in as `underwriter`, `handler` or `broker` |
| `LOAD layer retention limit reinstatements rate% [cap=amount]` | underwriter | Adds a layer. The cap is the most that it pays for one event |
| `POST layer reference loss [event=name]` | handler | Posts a paid loss, under a reference of your choice, as a payment on that event |
| `REVERSE layer reference` | handler | Reverses the layer's latest entry, or [an older one that paid nothing](#which-entries-you-can-reverse) |
| `SHOW layer` | every role | Gives the layer's cover |
| `SHOW layer event=name` | every role | Gives the event's totals |
| `EVENTS layer [after=name]` | every role | Gives the first ten events that have a standing payment, in byte order, or the first ten after that name, which needn't exist |

- A word in brackets may be left out. A payment is *standing* until it's reversed.
- Amounts are whole cents, up to 10^15, and so is an event's total loss. A limit, a cap or a loss is
  at least 1.
- A layer has up to 1,000 reinstatements. Its rate is from `0%` to `100%`, with up to four decimals.
- A reference, or the name of a layer or an event, is 1 to 64 ASCII letters, digits or `-_./`, and
  begins with a letter or a digit.

### Replies
A reply begins with `OK`, `ALREADY` or [`ERR`](#errors). `OK` means that the change is on disk,
though it can still be lost [if the journal is damaged](#if-the-journal-is-damaged). `ALREADY` means
that the same request, with the same event or cap if any, was carried out earlier, and nothing has
changed this time. So if you get no reply, just send the request again.

The replies to `POST` and `REVERSE` give that entry's split:

| Field | Meaning |
|-|-|
| `retained`, `paid`, `uncovered` | What the insurer keeps, what the layer pays, and what's over the cap or it had no capacity for |
| `within_limit`, `past_limit` | `paid`, divided at the point where the limit in force ran out |
| `reinstated` | The part of `paid` that came from reinstated limits and not the original one |
| `premium` | The reinstatement premium on that part |
| `over_cap` | Only on a capped layer: the part of `uncovered` that lies beyond the retention plus the cap, whatever capacity was left |

For a payment on a named event, `event`, `event_loss` and `event_paid` come next. They're its name
and its totals as they now stand, even in an `ALREADY`.

They end with the layer's cover as it now stands, as do the replies to `LOAD` and `SHOW`:

| Field | Meaning |
|-|-|
| `limit_left`, `reinstatements_left` | What's left of the limit in force, and how often it can be restored |
| `capacity` | All that the layer can still pay |
| `total_premium` | The premium on all of its entries that haven't been reversed |
| `cap` | The most that it pays for one event, if it has a cap |
| `latest` | Its newest standing entry, if there is one |

`SHOW layer event=name` gives these, or `ERR no_such_event` if the event has no standing payment:

| Field | Meaning |
|-|-|
| `payments` | How many standing payments it has |
| `loss`, `retained`, `paid`, `uncovered`, `premium` | Their totals |
| `retention_left` | What the event has still to bear of the retention |
| `can_pay` | The most that the layer could still pay on it, given its capacity, its cap and the limit on an event's total loss |

### Errors
Apart from `ERR outcome_unknown`, an error means that the request changed nothing.

| After `ERR` | What it means |
|-|-|
| `no_such_layer` | No layer has been loaded under that name. |
| `layer_exists` | A layer of that name has other terms, or another cap. |
| `reference_used` | The layer has a loss of another amount or event under that reference. |
| `reversed` | The loss under that reference was reversed. Post its correction under a new one. |
| `similar_event` | The posting would start an event that differs from a standing one only in letter case. Use the name that `EVENTS` gives. |
| `event_too_large` | The event's total loss would be over 10^15. |
| `no_such_event` | The layer has no standing payment on that event. |
| `no_such_entry` | The layer has no loss under that reference. |
| `not_latest` | Later entries [depend on this one](#which-entries-you-can-reverse), so reverse them first. |
| `not_allowed` | The request is for another role. |
| `wrong_arguments` | The line has too many words or too few, or its optional word has the wrong label. |
| `bad_name`, `bad_reference`, `bad_event` | The layer's name, the reference or the event's name isn't [a valid one](#requests). |
| `bad_amount`, `bad_reinstatements`, `bad_rate` | That number is malformed or [out of range](#requests). A rate needs its `%`. |
| `not_saved` | The desk can't take the request for now, because its disk or memory is full, or it's stopping. Send it again later. This says nothing about an earlier try. |
| `outcome_unknown` | The change may or may not have been saved. Send the request again. |

After any of these, the desk also closes the connection:

| After `ERR` | What it means |
|-|-|
| `bad_login` | The first line isn't a `LOGIN` with a role and one of that role's tokens. |
| `too_many_tries` | Your address has sent too many wrong tokens. Wait a few seconds. |
| `unknown_command` | The line is empty, or doesn't begin with a command. A second `LOGIN` gets this too. |
| `line_too_long` | The line has over 1,024 bytes before its newline. |
| `too_many_connections` | The desk has no room for another connection. Try again later. |

## Running a real desk
Nothing is encrypted, so keep the desk on a private network or behind a tunnel. SIGTERM stops it.

### Tokens
`UNDERWRITERS`, `HANDLERS` and the optional `BROKERS` each hold comma-separated `name:token` pairs.
Each may instead be a JSON object, as in `{"token":"name"}`. Use 16 random bytes or more for a real
token. If a token is under 16 bytes, or is in two of the settings, the desk says where and exits
with 2, before it listens or touches its data. Someone who holds two roles needs a token for each.

### Its data and backups
The folder that `--data` names has all of the desk's state. After the first start, set
`DATA_THERE=1`, and the desk won't start if its data is missing. Without that, a mistyped folder
only gets a warning, and gives an empty desk that would pay the same losses again.

The desk makes no backups by itself. To make one, stop the desk, wait until it has exited, and copy
the whole folder:

    cp -a data data-backup

To start on the copy, set the tokens as before, and name the copy as the data folder:

    DATA_THERE=1 tmp/main --listen 127.0.0.1:7000 --data data-backup

The desk then writes to that folder, so keep another copy of a backup that you still need. It lacks
whatever was confirmed after the copy was made, so send those requests again, in their first order,
before anyone posts a new loss.

### Upgrading
Data from before events and caps opens as it is. Once they've been used, that older program won't
start on it. Don't go back to an earlier program once an older entry has been reversed, either. It
would start, but could make that entry the latest. If it has, this version puts that right before it
listens, and logs the layer's name. It doesn't start if it can't save the correction.

### Requests that can be slow
The desk carries out one request at a time, and two kinds can keep the others waiting. Reversing the
latest entry passes over the reversed ones just before it, once, which takes about a second for each
million of them. Starting an event takes a few steps, however many the layer has. But it can take
one for each event that begins with the same letters in another mix of cases, or a quarter of a
second for 100,000 of those.

### If it needs more memory
The desk keeps every entry for good, and in memory. Its limit is the machine's, or `STET_MEMORY` if
that's set, as in `STET_MEMORY=2G`. It stops taking new layers and losses at about 70% of that
limit, and they get `ERR not_saved`. Everything else still works, including reversals.

If its limit is too small to serve its data, it exits with 2 before it listens, and says so:

    error: the desk needs more memory for its 20 MB of data, so raise its limit (STET_MEMORY)

Nothing is lost. **Start it again on the same folder, with a higher `STET_MEMORY`,** and give its
machine or container at least that much. Twice the size in that message, plus 8 MB, usually leaves
room for new losses too. The desk has to read its data before it can tell, so in a container that's
too small for even that, it's killed without the message.

The limit that a desk was filled under is enough to start it, with one exception. Versions before
commit ac99e79 kept less memory free, so data that one of them filled may get exit 2 under its old
limit. It loses nothing, and the cure is a higher limit.

A nearly full desk may log `memory is short`, and rewrite its journal before it listens. That start
takes longer, and needs disk space for another copy of the data. With little memory to spare, the
desk may admit as few as a quarter of its usual connections.

### If the journal is damaged
The desk keeps one copy of each change, in a journal in its data folder. After a crash, damage
at the journal's end looks like a write that was cut short. So the desk sets that part aside and
starts without it, **even if it held requests that got `OK`.** The log then has a line like this:

    journal: state has 1888 valid bytes. The 146 bytes after them weren't complete lines, so they're being removed. They were saved in state.torn

That file is in the data folder. If whole records have vanished from the end and left nothing to set
aside, there's no such line, so after trouble with the disk, compare `SHOW` with the last replies.

To recover, send the recently confirmed requests again, in their first order, and include each
`LOAD` and `REVERSE`. Do that before anyone posts a new loss, since the order decides the splits. A
request that was lost is carried out again. One that was kept changes nothing, and gets `ALREADY`,
or `ERR reversed` for a loss that has since been reversed.

Where the desk can tell that a damaged record was once whole, it doesn't start. That's so after a
clean stop, or if anything that was saved later is intact, such as the mark that the store usually
puts after its last record. It logs `the journal is damaged` and exits with 4, and then it needs
[a backup](#its-data-and-backups).

## How far it's checked
### What's proved
`stet prove` shows that these hold for every input.

- **Cover.** A new layer has all of its cover, and never recovers more than its limit times one plus
  its reinstatements. Its terms never change, and its recoveries and premium are the sums over its
  standing entries.
- **Splits.** The retained, paid and uncovered parts of a loss add up to the loss. Nothing below the
  cap is uncovered until the layer is used up.
- **Premium.** None is due until the original limit is used up. A loss's premium is within a cent of
  the rate times its reinstated part, and a layer's total is right to the nearest cent.
- **Events.** An event bears the retention once, ahead of anything else, and never recovers more
  than the cap. Its totals are the sums over its standing payments. Payments in a row come to the
  same money as one payment of their sum, and `can_pay` is just the most that the next could
  recover.
- **Postings.** A new loss on a loaded layer becomes its latest entry, unless its event would be too
  large, or would start beside a standing one that differs only in letter case. A reference is paid
  once at most, and a repeat gets the first split again unless it was reversed.
- **Reversals.** Just [the entries listed above](#which-entries-you-can-reverse) can be reversed.
  Reversing the latest puts capacity and premium back to what they were before it, whatever came in
  between, and the newest standing entry becomes the latest. Reversing an older one changes none of
  those. A reversal takes just its own split out of its event, and never crashes the desk.
- **Looking.** `SHOW` gives a layer or an event as it stands. `EVENTS` is in order, and skips none.
- **Nothing else changes.** A request leaves other layers, entries and events alone, and an entry
  only changes by being reversed. A request that's repeated, or that these rules refuse, changes
  nothing.
- **Roles.** A `LOAD` needs an underwriter's token on its connection, and a `POST` or a `REVERSE` a
  handler's. No token signs in to two roles. A request is only carried out once its whole line has
  arrived, and with the arguments that were read from it.
- **The repair at startup.** Whichever version wrote the data, every layer whose latest entry has
  been reversed is found. Correcting one only makes its newest standing entry the latest.

The proofs about reversals, named events and a layer's sums are for a desk that started empty and
was only changed by this version. They take the library's store, queue, line reader and comparison
of tokens on trust. They don't say that there's enough memory, or that a change gets saved, so a
full disk can refuse even a reversal.

### What's only tested
`stet test --scripts` tries these, and the two scripts in slow/ are run by hand.

- Lines are read rightly, the queue takes them to the desk, and each client is sent its answer. The
  tests compare replies with a plain model that pays a cent at a time.
- Concurrent requests fit one order.
- After an older entry is reversed, the others have the money that they'd have had without it.
- Data from earlier versions opens and gives the right replies, and the repair is made and saved.
- A confirmed change survives a crash, a power loss, a full disk or a failed sync, and
  `ERR not_saved` changes nothing. A copied folder and a damaged journal behave as described above.
- Tokens are read rightly from the settings, an unsafe one stops the start, and none is logged or
  saved. The limits on wrong tokens, connections and silence hold.
- A full desk goes on answering and reversing, however many connect, and logs its refusals once a
  minute at most. It restarts under the same limit. Under a lower one, it either serves in full or
  exits with 2 and loses nothing. Its margins for that were measured, on Linux.
