// The one task that works on the desk. Every connection sends its requests here, and they're
// carried out one at a time, in order of arrival.
import error
import server/mailbox
import server/rules
import ./desk { database, Desk, EventReport, Receipt }
import ./layer { Terms }
import ./memory
import ./refusal { Refusal }
import ./units { EventName, LayerName, PositiveCents, Reference }

pub type Request =
  | show(name: LayerName)
  | show_event(name: LayerName, event: EventName)
  | list_events(name: LayerName, after: EventName?)
  | load(name: LayerName, terms: Terms)
  | post(name: LayerName, reference: Reference, loss: PositiveCents, event: EventName?)
  | reverse_entry(name: LayerName, reference: Reference)

pub type Reply =
  | done(Receipt)
  | event(EventReport)
  | event_names(List<EventName>)
  | refused(Refusal)
  | not_saved        // The disk or the memory is full, or the server is stopping.
  | outcome_unknown  // The change may or may not have been saved.

type MemoryIsFull {}

// A refusal for lack of memory takes no time, so a client that keeps retrying could fill the disk
// with lines about it.
const memory_log_interval = 1m

type LogPace { last_line_at: MonotonicTime? = none }

// Whether a line may be logged now. If so, the next one has to wait.
fn LogPace.take_turn(edit self, now: MonotonicTime) -> Bool {
  // The first line is logged at once, and so is any that's a minute after the last one logged.
  claim result == if old @last_line_at is some(last) { now - last >= 60s } else { true }
  claim @last_line_at == if result { some(now) } else { old @last_line_at }

  if @last_line_at is some(last) and now - last < memory_log_interval { return false }
  @last_line_at = now
  true
}

shared port MemoryLog = LogPace { take_turn }
default MemoryLog = LogPace {}

pub shared port Requests = mailbox.Mailbox<Request, Reply>

// Runs the owner until its task is canceled. No claim can say which function the mailbox is given,
// so do any other work on a request in `answer`, where the claims see it.
pub fn serve() { mailbox.serve(Requests, answer) }

// An earlier version may have left a reversed entry as a layer's latest, so call this before
// serving.
pub fn restore_latest_entries() {
  // It's nobody's request, so it can't do the work of any role.
  claim never uses Desk.load
  claim never uses Desk.post
  claim never uses Desk.reverse_entry

  for name in database.state().layers_with_reversed_latest() {
    database.change(rules.no_caller(), (state, tx) => {
      tx.allow_when_full()
      state.restore_latest(name)
    })

    Log.line(
      "the latest entry of {name} had been reversed, so its newest standing one took its place"
    )
  }
}

// Waits in line for the owner's reply. A change is on disk by the time that it's `:done`.
pub fn ask(request: Request) -> Reply {
  claim before mailbox.call<Request, Reply>(_, sent, _) { sent == request }

  is_read_only = request is :show(_) | :show_event(_, _) | :list_events(_, _)
  mailbox.call(Requests, request, is_read_only: is_read_only) catch e { reply_to_failure(e) }
}

fn answer(request: Request) -> Reply {
  claim before carry_out(given) { given == request }

  carry_out(request) catch e {
    match e {
      Refusal(reason) => :refused(reason)
      MemoryIsFull(_) => {
        log_lack_of_memory("can't carry out a request: memory is nearly full")
        :not_saved
      }
      error.Error(failure) => reply_to_failure(failure)
    }
  }
}

fn carry_out(request: Request) -> Reply {
  // Each of these is only called for its own request, with that request's arguments.
  claim before Desk.show(_, name) { request == :show(name) }
  claim before Desk.show_event(_, name, event) { request == :show_event(name, event) }
  claim before Desk.list_events(_, name, after) { request == :list_events(name, after) }
  claim before Desk.load(_, name, terms) { request == :load(name, terms) }
  claim before Desk.post(_, name, reference, loss, event) {
    request == :post(name, reference, loss, event)
  }

  claim before Desk.reverse_entry(_, name, reference) { request == :reverse_entry(name, reference) }

  match request {
    :show(name) => :done(database.state().show(name))
    :show_event(name, event) => :event(database.state().show_event(name, event))
    :list_events(name, after) => :event_names(database.state().list_events(name, after))
    :load(name, terms) => :done(add(state => state.load(name, terms)))
    :post(name, reference, loss, event) =>
      :done(add(state => state.post(name, reference, loss, event)))
    :reverse_entry(name, reference) =>
      :done(save(is_reversal: true, state => state.reverse_entry(name, reference)))
  }
}

// Saves a change that adds a row, unless that would leave too little memory for other requests. A
// repeat adds nothing, so it's still answered.
fn add(change: pure fn(edit Desk) -> Receipt fails Refusal uses nothing) -> Receipt {
  has_room = memory.has_room_to_grow(database.state().layer_count())
  save(is_reversal: false, state => {
    receipt = change(edit state)
    if not has_room and not receipt.is_repeat { fail MemoryIsFull {} }
    receipt
  })
}

// Runs `change` on a draft of the desk, and waits until its edits are on disk. If it fails, they're
// discarded. A reversal may use the memory that the store refuses to other changes, since a desk
// that has been restarted can be using some of that already.
fn save(
  is_reversal: Bool,
  change: pure fn(edit Desk) -> Receipt fails Refusal | MemoryIsFull uses nothing,
) -> Receipt {
  database.change(rules.no_caller(), (state, tx) => {
    if is_reversal { tx.allow_when_full() }
    change(edit state)
  })
}

fn reply_to_failure(failure: error.Error) -> Reply {
  // The store has a memory limit of its own, which the desk's should keep it from meeting.
  line: LogLine = "can't carry out a request: {failure}"
  if failure.cause is :no_memory { log_lack_of_memory(line) } else { Log.line(line) }
  if failure.had_no_effect() { :not_saved } else { :outcome_unknown }
}

fn log_lack_of_memory(line: LogLine) {
  if MemoryLog.take_turn(Clock.monotonic()) { Log.line(line) }
}
