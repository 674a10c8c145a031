// Runs the director beside a plain model. The model forgets nothing, keeps no queues, and works
// everything out from the candidates each time. It only takes from the library how the ends of a
// span are rounded, which `arrays.slices_of` checks against the textbook.

import random { Rng }
import ../burst { Candidate, Director, Report, Settings }
import ../core/interference { Verdict }
import ../core/protocol { Fate, Order, Outcome }
import ../core/source { Source }
import ./arrays { near_ends, up_to }
import ./toy { Sighting, UpTo10 }

data Piece { antenna: Int, band: Int, start: Int }

// A candidate, and the band and first sample of each slice that it needs.
data Member { candidate: Candidate, slices: List<(Int, Int)> }

// Its source is 0 if it has none.
type Event {
  source: Int,
  members: List<Member>,
  has_place: Bool = false,
  is_capped: Bool = false,
  is_taken: Bool = false,
}

fn Event.lead(self) -> Candidate {
  var lead = @members[0].candidate
  for member in @members {
    if member.candidate.milli_snr > lead.milli_snr { lead = member.candidate }
  }

  lead
}

fn Event.pieces(self, antennas: Int) -> List<Piece> {
  var slices = @members.flat_map(member => member.slices).sorted(), pieces = List<Piece>()
  slices.dedup()
  for (band, start) in slices {
    for antenna in 0..antennas { pieces.push(Piece { antenna, band, start }) }
  }

  pieces
}

fn piece_of(order: Order) -> Piece {
  Piece { antenna: order.antenna, band: order.band, start: order.first_sample }
}

// A source, which the model keeps even once it's removed.
type Named { terms: Source, is_removed: Bool = false }

type Model {
  settings: Settings,
  now: Int,
  events: List<Event> = [],
  sources: List<Named> = [],
  // Each length that the memory was given after the start, and when.
  lengthenings: List<(Int, Int)> = [],
  fates: Map<Piece, Fate> = Map(),
  // What each disk is doing, and how many orders it has had.
  orders: List<Order?>,
  order_counts: List<Int>,
}

fn Model.new(settings: Settings, now: Int) -> Model {
  disks = settings.antennas_per_disk.size
  Model { settings, now, orders: List.filled(disks, none), order_counts: List.filled(disks, 0) }
}

// Returns how many antennas the first few disks serve.
fn Model.antennas(self, disks: Int) -> Int { @settings.antennas_per_disk[..disks].sum() }

// Returns the last time that a slice is in memory. Only those that are still there can stay longer.
fn Model.deadline(self, start: Int) -> Int {
  var deadline = start + @settings.timing.buffer_samples
  for (length, time) in @lengthenings {
    if time <= deadline { deadline = start + length }
  }

  deadline
}

fn Model.length(self) -> Int {
  if @lengthenings.last() is some((length, _)) { length } else { @settings.timing.buffer_samples }
}

// Whether two candidates are within both gaps of each other, and on one side of the least DM.
fn Model.are_near(self, a: Candidate, b: Candidate) -> Bool {
  Settings { grouping, screening, .. } = @settings
  (a.sample - b.sample).abs() <= grouping.max_sample_gap
    and (a.milli_dm - b.milli_dm).abs() <= grouping.max_milli_dm_gap
    and (a.milli_dm < screening.min_milli_dm) == (b.milli_dm < screening.min_milli_dm)
}

fn Model.verdict(self, event: Event) -> Verdict {
  lead = event.lead()
  if lead.milli_dm < @settings.screening.min_milli_dm { return :local_low_dm }
  all = @events.flat_map(other => other.members.map(member => member.candidate))
  bright = all.filter(other => @are_near(lead, other) and 2 * other.milli_snr >= lead.milli_snr)
  beams = Set.of(bright.map(other => other.beam))
  if beams.size > @settings.screening.max_beams { :local_many_beams } else { :sky }
}

fn Model.strength(self, event: Event, candidate: Candidate) -> Int {
  var percent = if event.source == 0 { 100 } else { @sources[event.source - 1].terms.percent }
  if @verdict(event) != :sky { percent = min(percent, @settings.screening.local_percent) }
  candidate.milli_snr * percent / 100
}

fn Model.is_dismissed(self, event: Event) -> Bool {
  event.is_capped or @strength(event, event.lead()) < @settings.screening.min_strength
}

// Decides each source's open captures that a call has left strong enough, highest id first.
fn Model.give_places(edit self) {
  for at in reverse 0..@events.size {
    event = @events[at]
    if event.source == 0 or event.is_taken or event.has_place or @is_dismissed(event) { continue }
    cap = @sources[event.source - 1].terms.cap
    places = @events.count(other => other.source == event.source and other.has_place)
    if 0 < cap <= places { @events[at].is_capped = true } else { @events[at].has_place = true }
  }
}

fn Model.has_source(self, id: Int) -> Bool {
  @sources.get(id - 1) is some(named) and not named.is_removed
}

fn Model.source_of(self, candidate: Candidate) -> Int {
  var matches = List<(Int, Int)>()
  for at, named in @sources {
    terms = named.terms
    if not named.is_removed
        and terms.lowest_milli_dm <= candidate.milli_dm <= terms.highest_milli_dm
        and terms.beams.has(candidate.beam)
        and not 0 < terms.milli_snr_ceiling < candidate.milli_snr {
      matches.push((-terms.percent, at + 1))
    }
  }

  if matches.min() is some((_, id)) { id } else { 0 }
}

// Returns the id of the candidate's capture, or none if it's too old.
fn Model.add(edit self, candidate: Candidate) -> Int? {
  if @now - candidate.sample > @settings.limits.max_age { return none }
  member = Member { candidate, slices: arrays.slices_of(@settings, candidate, @now) }
  source = @source_of(candidate)
  var near = List<(Int, Int)>()
  for at, event in @events {
    if event.source != source { continue }
    lead = event.lead()
    if @are_near(lead, candidate) { near.push(((lead.sample - candidate.sample).abs(), at)) }
  }

  if near.min() is some((_, at)) {
    @events[at].members.push(member)
    return at + 1
  }

  @events.push(Event { source, members: [member] })
  @events.size
}

// Returns the strength of each slice that's wanted, by its band and first sample.
fn Model.strengths(self) -> Map<(Int, Int), Int> {
  var strengths = Map<(Int, Int), Int>()
  for event in @events {
    if @is_dismissed(event) { continue }
    for member in event.members {
      strength = @strength(event, member.candidate)
      for slice in member.slices {
        strengths[slice] = max(strengths.get(slice) else 0, strength)
      }
    }
  }

  strengths
}

// Returns the strongest and then oldest piece that a disk could save, of those recorded by `time`.
fn Model.best(self, disk_number: Int, time: Int) -> (Piece, Int)? {
  timing = @settings.timing
  var wanted = List<(Piece, Int)>()
  for (band, start), strength in @strengths() {
    if start + timing.slice_samples > time or @now + timing.copy_samples > @deadline(start) {
      continue
    }

    for antenna in @antennas(disk_number)..@antennas(disk_number + 1) {
      piece = Piece { antenna, band, start }
      if not @fates.has(piece) { wanted.push((piece, strength)) }
    }
  }

  wanted.min_by(((piece, strength)) => (-strength, piece.start, piece.band, piece.antenna))
}

fn Model.next_order(edit self, disk_number: Int) -> Order? {
  if @orders[disk_number] is not none { return none }
  (piece, _) = try @best(disk_number, @now + @settings.timing.copy_samples - 1)
  end_sample = piece.start + @settings.timing.slice_samples
  if end_sample > @now { return none }

  @order_counts[disk_number] += 1
  @orders[disk_number] = Order {
    disk: disk_number,
    serial: @order_counts[disk_number],
    antenna: piece.antenna,
    band: piece.band,
    first_sample: piece.start,
    end_sample,
    ordered_at: @now,
    deadline: @deadline(piece.start),
  }

  @orders[disk_number]
}

// Within its deadline, a copy is interrupted if freeing its disk would bring a more urgent order.
fn Model.should_interrupt(self, disk_number: Int) -> Bool {
  order = @orders[disk_number] else return false
  if @now > order.deadline { return true }

  var freed = copy self
  freed.orders[disk_number] = none
  next = freed.next_order(disk_number) else return false
  @urgency(next) > @urgency(order)
}

// The stronger is the more urgent, and then the older. A slice that nothing wants is the least.
fn Model.urgency(self, order: Order) -> (Int, Int) {
  (@strengths().get((order.band, order.first_sample)) else -1, -order.first_sample)
}

fn Model.fate(self, piece: Piece) -> Fate {
  if @fates.get(piece) is some(fate) { return fate }
  is_under_way = @orders.any(order => order.map(piece_of) == piece)
  if is_under_way or @now <= @deadline(piece.start) { :pending } else { :lost_overwritten }
}

fn Model.expect_report(self, report: Report) {
  event = @events[report.capture - 1]
  expect report.lead == event.lead() and report.candidate_count == event.members.size
  expect report.verdict == @verdict(event) and report.strength == @strength(event, event.lead())
  expect report.is_dismissed == @is_dismissed(event)
  expect report.source == event.source and report.is_capped == event.is_capped

  slice = @settings.timing.slice_samples
  var listed = List<(Piece, Fate)>()
  for range in report.ranges {
    expect range.first_sample < range.end_sample and range.end_sample % slice == 0
    for start in range.first_sample..range.end_sample by slice {
      for antenna, fate in range.fates {
        listed.push((Piece { antenna, band: range.band, start }, fate))
      }
    }
  }

  expect listed == event.pieces(@antennas(@orders.size)).map(piece => (piece, @fate(piece)))
}

fn Model.is_final(self, event: Event) -> Bool {
  @now > event.lead().sample + @settings.grouping.max_sample_gap + @settings.limits.max_age
    and event.pieces(@antennas(@orders.size))
      .all(piece => { @now > @deadline(piece.start) and @fate(piece) != :pending })
}

// What the daemon does next. A copy that it finishes ended a little earlier, by the last number.
type Call =
  | add(Candidate)
  | wait(Int)
  | ask(Int)
  | finish(Int, Outcome, Int)
  | collect
  // It makes every call with a time that's this far past the limit on a step.
  | leap(Int)
  | add_source(Source)
  | change_source(Int, Source)
  | remove_source(Int)
  | lengthen(Int)

fn expect_refused(edit director: Director, model: Model, time: Int) {
  candidate = Candidate { sample: time - 1, width: 1, milli_dm: 0, milli_snr: 20, beam: 0 }
  expect director.add_candidate(candidate, time) fails :bad_time
  expect director.take_final_report(time) fails :bad_time
  expect director.lengthen_memory(model.length() + 1, time) fails :bad_time
  for number, under_way in model.orders {
    expect director.next_order(number, time) fails :bad_time
    expect director.should_interrupt(number, time) fails :bad_time
    order = under_way else continue
    for outcome in Outcome.all {
      expect director.finish_copy(order, outcome, time) fails :bad_time
    }
  }
}

// Makes a call on both, and compares their answers.
fn make_call(edit director: Director, edit model: Model, call: Call) {
  match call {
    :add(candidate) => match model.add(candidate) {
      some(id) => expect director.add_candidate(candidate, model.now) == id
      none => expect director.add_candidate(candidate, model.now) fails :too_old
    }
    :wait(time) => model.now += time
    :ask(number) => {
      order = director.next_order(number, model.now)
      expect order == model.next_order(number)
    }
    :finish(number, outcome, news_delay) => {
      order = model.orders[number].take() else return
      ended_at = max(order.ordered_at, model.now - news_delay)
      is_whole = ended_at <= order.deadline
      if outcome == :failed { model.fates[piece_of(order)] = :lost_copy_failed }
      if outcome == :copied {
        model.fates[piece_of(order)] = if is_whole { :saved } else { :lost_copied_late }
      }

      fate = director.finish_copy(order, outcome, ended_at)
      expect fate == model.fate(piece_of(order))
    }
    :collect => while director.take_final_report(model.now) is some(report) {
      model.expect_report(report)
      expect model.is_final(model.events[report.capture - 1])
      model.events[report.capture - 1].is_taken = true
    }
    :leap(excess) => {
      step = model.settings.limits.max_time_step
      if step > 0 {
        expect_refused(edit director, model, model.now + step + excess)
      }
    }
    :add_source(terms) => {
      model.sources.push(Named { terms })
      expect director.add_source(terms) == model.sources.size
    }
    :change_source(id, terms) => if model.has_source(id) {
      model.sources[id - 1].terms = terms
      director.change_source(id, terms)
    } else {
      expect director.change_source(id, terms) fails :unknown_source
    }
    :remove_source(id) => if model.has_source(id) {
      model.sources[id - 1].is_removed = true
      director.remove_source(id)
    } else {
      expect director.remove_source(id) fails :unknown_source
    }
    :lengthen(length) => if model.length() <= length <= 1 << 48 {
      model.lengthenings.push((length, model.now))
      director.lengthen_memory(length, model.now)
    } else {
      // Its time is later, to show if the refusal moves the clock.
      expect director.lengthen_memory(length, model.now + 1) fails :bad_length
    }
  }
}

// Makes a call, and then compares all that can be asked of the two.
fn compare(edit director: Director, edit model: Model, call: Call) {
  make_call(edit director, edit model, call)
  model.give_places()
  for number in 0..model.orders.size {
    expect director.should_interrupt(number, model.now) == model.should_interrupt(number)
  }

  var open = List<Int>()
  for at, event in model.events {
    if event.is_taken { continue }
    open.push(at + 1)
    model.expect_report(director.report(at + 1))
    expect call != :collect or not model.is_final(event)
  }

  expect director.open_captures() == open
}

type DiskNumber = Int where 0 <= it <= 1

type Step =
  | sight(Sighting)
  | wait(UpTo10)
  | ask(DiskNumber)
  | finish(DiskNumber, Outcome, UpTo10)
  | collect

fn compare_on_toy(steps: [Step]) {
  var director = Director.new(toy.settings), model = Model.new(toy.settings, 1000)
  for step in steps {
    call: Call = match step {
      :sight(sighting) => :add(sighting.at(model.now))
      :wait(time) => :wait(time * time)
      :ask(number) => :ask(number)
      :finish(number, outcome, news_delay) => :finish(number, outcome, news_delay)
      :collect => :collect
    }

    compare(edit director, edit model, call)
  }
}

type Steps = List<Step> where it.size <= 40

test "the director agrees with the model" (steps: Steps) { compare_on_toy(steps) }

// Generated lists are mostly too short for captures to end and be forgotten.
test "the director agrees with the model through a long night" (seed: u64) {
  set_time_limit(120s)
  var rng = random.new(seed), steps = List<Step>()
  for _ in 0..150 {
    steps.push(match rng.below(12) {
      0 => :sight(Sighting {
        age: rng.below(11),
        dm_steps: rng.below(4),
        brightness: rng.below(11),
        beam: rng.below(2),
        is_wide: rng.below(2) == 0,
      })
      1..=3 => :wait(rng.below(11))
      4..=7 => :ask(rng.below(2))
      8..=10 => :finish(rng.below(2), Outcome.all[max(rng.below(6) - 3, 0)], rng.below(11))
      else => :collect
    })
  }

  compare_on_toy(steps)
}

// Makes a first call at a random time, and then this many that are drawn.
fn compare_for_a_night(
  edit rng: Rng,
  settings: Settings,
  first: Call,
  calls: Int,
  draw: fn(edit Rng, Model) -> Call,
) {
  var director = Director.new(settings), model = Model.new(settings, arrays.random_start(edit rng))
  compare(edit director, edit model, first)
  for _ in 0..calls { compare(edit director, edit model, draw(edit rng, model)) }
}

fn Model.random_disk(self, edit rng: Rng) -> Int { rng.below(@orders.size) }

test "the director agrees with the model on arrays of every shape" (seed: u64) {
  set_time_limit(120s)
  var night = random.new(seed), settings = arrays.random_array(edit night)
  slice = settings.timing.slice_samples

  // Some nights are so busy that captures compete, and some so quiet that they end one by one.
  longest_wait = [1, slice, 3 * slice][night.below(3)]
  settings.limits.max_time_step = [0, longest_wait][night.below(2)]
  compare_for_a_night(
    edit night,
    settings,
    :collect,
    200,
    (edit rng, model) => match rng.below(17) {
      0 => :add(arrays.random_candidate(edit rng, settings, model.now))
      1..=3 => :wait(near_ends(edit rng, 1, longest_wait))
      4..=9 => :ask(model.random_disk(edit rng))
      10..=13 => :finish(
        model.random_disk(edit rng),
        Outcome.all[max(rng.below(6) - 3, 0)],
        up_to(edit rng, longest_wait),
      )
      14 => :leap(near_ends(edit rng, 1, 1 << 50))
      else => :collect
    },
  )
}

test "the director agrees with the model as sources come and go" (seed: u64) {
  set_time_limit(120s)
  var night = random.new(seed)
  settings = arrays.random_array(edit night)
  first: Call = :add_source(arrays.random_source(edit night, settings))
  compare_for_a_night(edit night, settings, first, 100, (edit rng, model) => {
    // Mostly one of the latest few sources, since the older ones tend to be gone.
    id = model.sources.size + 1 - rng.below(5)
    match rng.below(24) {
      0..=4 => :add(arrays.random_candidate(edit rng, settings, model.now))
      5 => :add_source(arrays.random_source(edit rng, settings))
      6 => :remove_source(id)
      7..=9 => :wait(near_ends(edit rng, 1, 3 * settings.timing.slice_samples))
      10..=13 => :ask(model.random_disk(edit rng))
      14..=16 => :finish(model.random_disk(edit rng), Outcome.all[rng.below(3)], 0)
      17..=21 => :change_source(id, arrays.random_source(edit rng, settings))
      else => :collect
    }
  })
}

test "the director agrees with the model as the memory is lengthened" (seed: u64) {
  set_time_limit(120s)
  var night = random.new(seed)
  settings = arrays.random_array(edit night)
  slice = settings.timing.slice_samples
  first: Call = :add_source(arrays.random_source(edit night, settings))

  // On most nights the memory grows more slowly than the clock, so that captures still end.
  most_added = [1, slice, slice, 8 * slice][night.below(4)]
  compare_for_a_night(edit night, settings, first, 150, (edit rng, model) => match rng.below(24) {
    0..=1 => :add(arrays.random_candidate(edit rng, settings, model.now))
    2..=7 => :wait(near_ends(edit rng, 1, 3 * slice))
    8..=13 => :ask(model.random_disk(edit rng))
    14..=17 =>
      :finish(model.random_disk(edit rng), Outcome.all[rng.below(3)], up_to(edit rng, slice))
    18..=20 => :lengthen(model.length() + near_ends(edit rng, -1, most_added))
    21 => :change_source(1, arrays.random_source(edit rng, settings))
    else => :collect
  })
}
