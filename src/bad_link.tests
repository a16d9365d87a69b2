// Wardens on a bad link, through the whole server. The test sees all that the server sends, and
// holds it to a model that's written from SPEC.md and NOTES.md. A message that the warden never
// answers is as good as lost, and one that it answers out of turn is as good as delayed.
import server/scenarios { wait }
import ./clients {
  Client, acknowledgment, flood_status, is_fresher, is_observed, list_of, number_option, observe,
  reading_at, watch_of,
}
import ./coap { Message, OptionValue }
import ./main

with scenarios

type Gauge = weir | ford
type Who = ann | bo
type Token = u8 where it <= 1
type Age = Int where 0 <= it <= 3  // 0 is that warden's last notification, or its last request.

// A status can change back, so two editions may have the same payload.
data Edition { payload: List<u8> = [], changes: Int = 0 }

table Topic | path: Str {
  weir      | "weir"
  ford      | "ford"
  status    | "weir/status"
}

table Pause | time: Duration {
  short     | 3s
  medium    | 20s
  long      | 100s
}

type Event =
  | rise(Gauge)
  | rise_in_a_list(Gauge)
  | repeat_old_report(Gauge)
  | toggle_silence
  | pass(Pause)
  | subscribe(Who, Token, Topic, is_response_lost: Bool)
  | cancel(Who, Token, Topic)
  | copy_request(Who, Age)
  | acknowledge(Who, Age)
  | reset(Who, Age)

type Events = List<Event> where it.size <= 40

// The test looks for messages this often, so it may see one a little late.
const tick = 200ms
const margin = 800ms

// ## What one warden should hear

data Subscription {
  topic: Topic,
  delivered: Edition,
  shown: Message,   // the freshest message that got through
  is_recent: Bool,  // whether it was registered since the first of the current attempts
  // the tokens that get a turn first, since its round was answered late
  waits_for: Set<u8> = Set(),
}

data Request { message: Message, topic: Topic, sent_at: MonotonicTime }

type Warden {
  client: Client,
  last_id: u16 = 0,
  requests: List<Request> = [],
  observed: List<Message> = [],  // the responses that had the Observe option
  subscriptions: Map<u8, Subscription> = Map(),
  notifications: List<Message> = [],
  attempts: List<Message> = [],     // those of the notification that's unanswered
  was_answered_late: Bool = false,  // whether one of those was acknowledged once it was replaced
  last_heard: MonotonicTime,
  last_edition: Edition = Edition {},
}

fn Warden.silence(self) -> Duration { Clock.monotonic() - @last_heard }
fn Warden.shortest_wait(self) -> Duration { 1s * (1 << @attempts.size) }
fn Warden.longest_wait(self) -> Duration { 1.5s * (1 << @attempts.size) }

// The first wait is random, so near a deadline the model can't tell what an event would meet.
fn Warden.is_near_deadline(self) -> Bool {
  not @attempts.is_empty() and @silence() > @shortest_wait() - margin
}

fn Warden.stop_waiting_for(edit self, token: u8) {
  for _, edit subscription in @subscriptions { subscription.waits_for.swap_remove(token) }
}

fn Warden.end(edit self, token: u8) {
  @subscriptions.swap_remove(token)
  if @attempts.first()?.token[0] == token { @attempts.clear() }
}

fn Warden.run_out_of_retries(edit self, river: [Edition]) {
  expect @attempts.size == 5
  if @was_answered_late {
    last = @attempts[0].token[0]
    waiting = @subscriptions.filter(
      (token, each) => token != last and each.delivered != river[Int(each.topic)]
    )
    @subscriptions[last].waits_for = Set.of(waiting.keys())
    @attempts.clear()
  } else {
    @end(@attempts[0].token[0])
    @subscriptions.retain((_, subscription) => subscription.is_recent)
  }
}

fn Warden.hear(edit self, message: Message, river: [Edition]) {
  if not @attempts.is_empty() { expect @silence() >= @shortest_wait() - margin }
  if @attempts.size == 5 { @run_out_of_retries(river) }

  subscription = @subscriptions.get(message.token[0]) else panic("it isn't subscribed")
  edition = river[Int(subscription.topic)]
  expect message.kind == :confirmable and message.payload == edition.payload
  expect edition != subscription.delivered and subscription.waits_for.is_empty()
  @stop_waiting_for(message.token[0])

  if @attempts.last() is some(previous) and @last_edition == edition {
    expect message == previous
  } else {
    expect @notifications.all(earlier => earlier.id != message.id and is_fresher(message, earlier))
    expect @observed.all(earlier => is_fresher(message, earlier))
    expect @attempts.all(earlier => earlier.token == message.token)
  }

  if @attempts.is_empty() {
    for token in @subscriptions.keys() { @subscriptions[token].is_recent = false }
    @was_answered_late = false
  }

  @attempts.push(message)
  @notifications.push(message)
  @last_heard = Clock.monotonic()
  @last_edition = edition
}

// Hears all that has been sent, and checks that nothing is overdue.
fn Warden.listen(edit self, river: [Edition]) {
  while @client.receive(20ms) is some(message) { @hear(message, river) }
  if not @attempts.is_empty() and @silence() > @longest_wait() + margin {
    @run_out_of_retries(river)
  }

  if @attempts.is_empty() {
    expect @subscriptions.all((_, each) => each.delivered == river[Int(each.topic)])
  }
}

// ## What one warden does

// Returns the response, and any notifications that overtook it.
fn Warden.exchange(self, request: Message) -> (Message, List<Message>) {
  var outgoing = request.encode(), overtaking = List<Message>()
  loop {
    message = @client.send_bytes(outgoing) else panic("the server didn't respond")
    if message.kind is :acknowledgment { return (message, overtaking) }
    overtaking.push(message)
    outgoing = []
  }
}

fn Warden.ask(edit self, token: u8, topic: Topic, value: OptionValue) -> (Message, List<Message>) {
  @last_id += 1
  message = Message { ..observe(topic.path, token, value), id: @last_id }
  @requests.push(Request { message, topic, sent_at: Clock.monotonic() })
  @exchange(message)
}

fn Warden.note_observed(edit self, response: Message) {
  expect (@notifications + @observed).all(earlier => is_fresher(response, earlier))
  @observed.push(response)
}

// A client repeats a first request until it's answered, so only a renewal's response can be lost.
fn Warden.subscribe(edit self, token: u8, topic: Topic, is_response_lost: Bool, river: [Edition]) {
  (response, overtaking) = @ask(token, topic, [])
  expect response.payload == river[Int(topic)].payload and is_observed(response)
  @note_observed(response)

  var subscription = Subscription {
    topic,
    delivered: river[Int(topic)],
    shown: response,
    is_recent: true,
  }

  if @subscriptions.get(token) is some(before) and before.topic == topic {
    subscription.delivered = before.delivered
    subscription.waits_for = before.waits_for
    if is_response_lost { subscription.shown = before.shown }
  } else {
    @stop_waiting_for(token)
  }

  @end(token)
  @subscriptions[token] = subscription
  for message in overtaking { @hear(message, river) }
}

fn Warden.cancel(edit self, token: u8, topic: Topic, river: [Edition]) {
  (response, overtaking) = @ask(token, topic, [1])
  expect response.payload == river[Int(topic)].payload and not is_observed(response)
  if @subscriptions.get(token)?.topic == topic {
    @end(token)
    @stop_waiting_for(token)
  }

  for message in overtaking { @hear(message, river) }
}

// A copy changes nothing here, so all that follows has to go as it would have without it. One that
// comes too late would be a new request, and there are other events for those.
fn Warden.copy_request(edit self, age: Age, river: [Edition]) {
  Request { message, topic, sent_at } = copy (@requests.get(@requests.size - 1 - age) else return)
  if Clock.monotonic() - sent_at > 247s - margin { return }

  (response, overtaking) = @exchange(message)
  stands = number_option(message, 6) == 0 and @subscriptions.get(message.token[0])?.topic == topic
  expect response.payload == river[Int(topic)].payload and overtaking.is_empty()
  expect is_observed(response) == stands
  if stands { @note_observed(response) }
}

fn Warden.acknowledge(edit self, age: Age, river: [Edition]) {
  message = copy (@notifications.get(@notifications.size - 1 - age) else return)
  if edit @subscriptions.get(message.token[0]) is some(subscription) {
    if is_fresher(message, subscription.shown) { subscription.shown = message }
    if @attempts.last() == message {
      subscription.delivered = @last_edition
      @attempts.clear()
    }
  }

  if @attempts.has(message) { @was_answered_late = true }
  if @client.send(acknowledgment(message)) is some(next) { @hear(next, river) }
}

fn Warden.reset(edit self, age: Age, river: [Edition]) {
  message = copy (@notifications.get(@notifications.size - 1 - age) else return)
  if @attempts.has(message) { @end(message.token[0]) }
  if @client.send(Message.reset(message.id)) is some(next) { @hear(next, river) }
}

// ## The whole river

// Every report is from a new minute, so no two readings are alike. The weir is in flood from
// its first, and each later one is a new peak.
type World {
  relay: Client,
  wardens: List<Warden>,
  river: List<Edition> = Topic.all.map(_ => Edition {}),
  minute: Int = 0,
  peak_minute: Int = 0,
  is_silent: Bool = true,
}

fn World.change(edit self, topic: Topic, take payload: Text) {
  edit edition = @river[Int(topic)]
  edition.payload = payload.into_bytes()
  edition.changes += 1
}

fn World.change_status(edit self) {
  status = flood_status(1, began: 1, peak: ("{@peak_minute}.000", @peak_minute))
  @change(:status, status.replace(`"silent":false`, "\"silent\":{@is_silent}"))
}

fn World.listen(edit self) {
  for edit warden in @wardens { warden.listen(@river) }
}

fn World.pass(edit self, time: Duration) {
  end = Clock.monotonic() + time
  @listen()
  while Clock.monotonic() < end or @wardens.any(warden => warden.is_near_deadline()) {
    wait(tick)
    @listen()
  }
}

fn World.happen(edit self, event: Event) {
  match event {
    :rise(gauge) | :rise_in_a_list(gauge) => {
      @minute += 1
      reading = reading_at(@minute, "{@minute}.000")

      // A list also has a new reading from halfway there, which nobody should hear of.
      halfway = reading_at(@minute - 1, "{@minute - 1}.500").replace(":00.000Z", ":30.000Z")
      report = if event is :rise(_) { reading } else { list_of([reading, halfway]) }
      expect @relay.report(gauge.name, report) is "2.01" | "2.04"
      @change(Topic.all[Int(gauge)], reading)
      if gauge is :weir {
        @peak_minute = @minute
        @change_status()
      }
    }
    :toggle_silence => {
      @is_silent = not @is_silent
      watch = watch_of("1", "0", if @is_silent { 1 } else { 604_800 })
      expect @relay.set_watch("weir", watch) is "2.01" | "2.04"
      @change_status()
    }
    :repeat_old_report(gauge) => {
      expect @relay.report(gauge.name, reading_at(0, "0.000")) == "4.09"
    }
    :pass(pause) => @pass(pause.time)
    :subscribe(who, token, topic, is_response_lost) =>
      @wardens[Int(who)].subscribe(token, topic, is_response_lost, @river)
    :cancel(who, token, topic) => @wardens[Int(who)].cancel(token, topic, @river)
    :copy_request(who, age) => @wardens[Int(who)].copy_request(age, @river)
    :acknowledge(who, age) => @wardens[Int(who)].acknowledge(age, @river)
    :reset(who, age) => @wardens[Int(who)].reset(age, @river)
  }

  @pass(0s)
}

// The link works again, so everyone who's still subscribed has to end up with the newest edition.
fn World.recover(edit self) {
  for who in Who.all {
    while not @wardens[Int(who)].attempts.is_empty() { @happen(:acknowledge(who, 0)) }
    for _, each in @wardens[Int(who)].subscriptions {
      expect each.shown.payload == @river[Int(each.topic)].payload
    }
  }
}

// Ann begins by following both gauges, and Bo the weir, which then rises. Returns how many
// subscriptions each has at the end.
fn play(events: List<Event>) -> List<Int> {
  var left = List<Int>()
  scenarios.run(main.main, settings: clients.settings, () => {
    wardens = Who.all.map(who => Warden { client: Client(who.name), last_heard: Clock.monotonic() })
    var world = World { relay: Client("relay"), wardens }
    opening: List<Event> = [
      :rise(:weir),
      :rise(:ford),
      :toggle_silence,
      :subscribe(:ann, 0, :weir, false),
      :subscribe(:ann, 1, :ford, false),
      :subscribe(:bo, 0, :weir, false),
      :rise(:weir),
    ]
    for event in opening + events { world.happen(event) }
    world.recover()

    // A last rise has to reach just the subscriptions that the model says are left, even if
    // copies of their last requests come meanwhile.
    for gauge in Gauge.all { world.happen(:rise(gauge)) }
    for who in Who.all {
      for age in 0..=3 { world.happen(:copy_request(who, age)) }
    }

    world.recover()
    left = world.wardens.map(warden => warden.subscriptions.size)
  })

  left
}

test "over a bad link, each warden hears what it should, and is dropped only when it should be" (
  events: Events,
) {
  set_time_limit(120s)
  _ = play(events)
}

test "over a bad link, each warden hears what it should of a status that has changed back" (
  events: Events,
) {
  set_time_limit(120s)
  opening: List<Event> = [
    :subscribe(:ann, 1, :status, false),
    :subscribe(:bo, 0, :status, false),
    :toggle_silence,
    :toggle_silence,
  ]
  _ = play(opening + events)
}

test "one warden's silence ends its own subscriptions, and nobody else's" {
  expect play([:acknowledge(:bo, 0), :pass(:long)]) == [0, 1]
}

test "a subscription that's renewed during another's retries outlasts them, and is still owed" {
  expect play([:rise(:ford), :subscribe(:ann, 1, :ford, true), :pass(:long)]) == [1, 0]
}

test "a late acknowledgment keeps a warden, and so does a renewal" {
  late: List<Event> = [:rise(:weir), :pass(:medium), :acknowledge(:ann, 3), :pass(:medium)]
  renewal: List<Event> = [:subscribe(:bo, 0, :weir, true)]
  expect play(late + renewal + [:pass(:medium), :pass(:medium), :pass(:short)]) == [2, 1]
}

test "a late acknowledgment keeps a warden for one more round, and no longer" {
  late: List<Event> = [:rise(:weir), :pass(:short), :acknowledge(:ann, 1)]
  expect play(late + [:pass(:long)]) == [2, 0]
  expect play(late + [:pass(:long), :pass(:long)]) == [0, 0]
}

test "after a round that's answered late, the other gauge has its turn" {
  late: List<Event> = [:rise(:weir), :rise(:ford), :pass(:short), :acknowledge(:ann, 1)]
  expect play(late + [:pass(:long)]) == [2, 0]
}

test "a reset or a cancellation lets the next gauge's reading through" {
  ending = each<Event>(:reset(:ann, 0), :cancel(:ann, 0, :weir))
  expect play([:rise(:ford), ending]) == [1, 1]
}
