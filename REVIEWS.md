# Reviews

## 2027-01-07, at f7fb9cf
**No bug was found.** All of this was tried on the built program:
- **Money.** About 590,000 random requests on 1,965 layers, with 131 kills and stops, each got the
  reply of a separately written model. They had caps, events, amounts up to 10^15, repeats and
  66,685 older reversals. The largest layer was paid out exactly.
- **Callers at once.** Twelve handlers posted and reversed on shared events through 30 kills and
  stops, and retried what had no reply. Nothing that was confirmed was lost, and all totals added
  up.
- **Strangers and odd text.** Wrong roles and tokens, unsafe token settings, odd numbers and rates,
  stray bytes, the longest line, and 2,000 lines sent ahead of a bad one or a half-closed socket.
- **Storage.** Journals that were cut, zeroed, altered or removed, and one that couldn't grow. A
  second desk on the same folder, directly and through a link, and a folder replaced while in use.
- **Memory.** Desks were filled at 16, 24 and 64 MB and restarted, and then all their entries (up to
  338,000) were reversed in random order. Passing over 149,000 reversed entries took 0.25 s.

### For the owner to decide
Each of these was seen, and could hurt a user. None is counted as a bug: the first is the server
library's way of starting, and README.md or NOTES.md names the rest.

1. **With less memory than its data needs, the desk says that it's listening, and answers nobody.**
   Post 140,000 losses under `STET_MEMORY=64M`, each with its own event and 50-character names, and
   restart with `32M`. A `LOGIN` gets no reply, and the log keeps saying `task stopped: Memory`. The
   process stays up, so a supervisor wouldn't notice. No data is lost, and it works again from
   `42M`. Should it exit instead?
2. **A misspelled or forgotten event name gets round the cap.** After
   `LOAD w 500 1000 2 10% cap=1000` and `POST w a 1500 event=ana`, both `POST w b 1500 event=Ana`
   and `POST w c 1500` get `paid=1000`. So one storm recovers 3,000 on a cap of 1,000, with no
   warning. README.md warns of the extra retention, but not of this. Should a capped layer insist on
   an event, or refuse one that differs from another only in case?
3. **Some entries with `paid=0` can't be reversed** (the open question in NOTES.md). On a retention
   of 500, after `POST f a 400 event=e` and `POST f b 400 event=e`, `REVERSE f a` gets
   `ERR not_latest`. That keeps the event from recovering without its whole retention. But it's also
   refused on a used-up layer, where `b` is uncovered and the event has recovered nothing. The
   handler has to reverse `b` first, and post it again.
4. **Going back one version brings a reversed entry back as the latest.** On
   `LOAD fire 500 1000 1 10%`, post `a` 900, `b` 300 and `c` 1300, and reverse `b`. Then start the
   program of 8a010c5 and send `REVERSE fire c`. It gives `latest=b`. Today's program then opens
   that data without complaint, and also gives `latest=b`. `REVERSE fire b` gets `ALREADY`, and
   `REVERSE fire a` gets `ERR not_latest`. Posting a one-cent loss and reversing it puts that right.
   Should the older program be made to refuse such data, as it is for events and caps?
5. **Confirmed losses can vanish with nothing in the log.** Post 600 and 300, kill the desk, and cut
   the journal just after the first posting's record. It starts silently without the second, even
   with `DATA_THERE=1`. You accepted a damaged end that's logged, and this one isn't.
6. **A mistyped `--data` gives an empty desk unless `DATA_THERE=1` is set.** It logs a warning, and
   once the layer is loaded again, the same reference is paid again. Should making a new desk be
   what needs a setting?
7. **A repeat can give an `over_cap` that's no longer so.** On a used-up layer with a retention of
   500 and a cap of 1,000, post 500, 1,000 and 100 on one event, and reverse the 1,000. A repeat of
   the last gets `over_cap=100` beside `event_loss=600`. No money is affected, but it gives the
   wrong reason why that part is uncovered.

## 2027-01-07, second review, at d8e6c1a
**One bug was found.** This review looked where the first didn't, all on the built program:
- **Larger desks.** Desks of 48 to 512 MB were filled and restarted, with references that were
  random, rising or falling, on 1 to 500 layers. Five million older entries were reversed one at a
  time, with no slowing down. That desk restarted in 7 s, and passed over them all in 1.3 s.
- **Stops at bad times.** Nine kills and stops while the journal was being rewritten, a 70-second
  pause, SIGHUP, and a copy of the folder while it was in use. Nothing confirmed was lost. After a
  stop with 500 handlers in line, every `OK` had been saved, and no `ERR not_saved` had been.
- **Slow and stuck peers,** on the real clock: silent, a byte a second, never reading, and still
  sending after a failed sign-in. Also a log that nobody reads, and 600 brokers on a full desk.
- **Odd settings and rates.** Tokens with colons, accents or JSON escapes, and huge exponents.

### Bugs
1. **After a restart under the same memory limit, a full desk can refuse to reverse a latest
   entry.**

   *Input.* Start an empty desk with `STET_MEMORY=128M`, and send these, each in its own role:

       LOAD cat 500 1000 1 10%
       LOAD fire 500 1000 1 10%
       POST fire claim-2027-000123/instalment-1 900
       POST fire oops 1300

   Then send `POST cat REF 5`, where `REF` is the first 12 hex digits of the MD5 of `0`, `1`, `2`
   and so on, until 2,000 in a row get `ERR not_saved`. That's about 1.82 million losses, and takes
   two or three minutes with the data on a RAM disk. Kill the desk, start it again with `128M`, and
   send `REVERSE fire oops`.

   *The right answer* is `OK`, ending with `capacity=1600 total_premium=0` and the first posting as
   `latest`. NOTES.md says that `REVERSE` still works once the desk is too full for new losses, and
   TICKET.md wants reversals to work "when memory is nearly full". README.md lists that as tested.
   It does say that the proofs don't cover a full memory, but here the desk stopped growing at its
   own mark, and nobody lowered its limit.

   *What it did.* It replied `ERR not_saved`, and logged `memory is full, so nothing was saved`. So
   the mistaken loss stood, with `capacity=800 total_premium=20`. It was refused again after a
   second immediate restart, and then for 150 seconds of retries. With 100 layers like `fire`, one
   reversal worked just before a clean stop, and the other 99 were all refused after the restart.

   *How often.* It happened in 4 of 10 runs at `128M`, each with 1 or 100 such layers and an earlier
   reference of that length, and after both kills and clean stops. In those four, the log said at
   startup that `Data and code now use` 99 or 100 MB, and in the others it said 84 to 97 MB. I
   didn't see it with `claim-1001` as the earlier reference, or at the other limits that I tried.

   No data was lost. The reversal worked after a restart with `160M`, and after one with `128M` once
   the desk had been up for a couple of minutes.

### For the owner to decide
Nothing new. The first review's seven points still stand, since no code has changed.
