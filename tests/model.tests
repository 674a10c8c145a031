// Runs the director beside a plain model of the toy array. The model forgets nothing, keeps no
// queues, works everything out from the candidates each time, and calls none of the library.

import random
import ../burst { Candidate, Director, Report }
import ../core/interference { Verdict }
import ../core/protocol { Fate, Order, Outcome }
import ./toy { Sighting, UpTo10 }

data Piece { antenna: Int, band: Int, start: Int }

type Event { members: List<Candidate>, is_taken: Bool = false }

fn Event.lead(self) -> Candidate {
  var lead = @members[0]
  for member in @members {
    if member.milli_snr > lead.milli_snr { lead = member }
  }

  lead
}

fn Event.verdict(self) -> Verdict {
  lead = @lead()
  bright = @members.filter(member => 2 * member.milli_snr >= lead.milli_snr)
  if lead.milli_dm == 0 { return :local_low_dm }
  if bright.any(member => member.beam != lead.beam) { :local_many_beams } else { :sky }
}

fn Event.strength(self, member: Candidate) -> Int {
  if @verdict() == :sky { member.milli_snr } else { member.milli_snr / 2 }
}

fn Event.is_dismissed(self) -> Bool { @strength(@lead()) < 8 }

fn pieces_of(candidate: Candidate) -> List<Piece> {
  steps = candidate.milli_dm / toy.dm_step
  var pieces = List<Piece>()
  for band, (enters, leaves) in [(0, 30), (30, 150)] {
    first = candidate.sample + steps * enters - 10
    end = candidate.sample + candidate.width + steps * leaves + 10
    for slice in first / 50..=end / 50 {
      for antenna in 0..3 { pieces.push(Piece { antenna, band, start: slice * 50 }) }
    }
  }

  pieces
}

fn Event.pieces(self) -> List<Piece> {
  var pieces =
    @members.flat_map(pieces_of).sorted_by(piece => (piece.band, piece.start, piece.antenna))
  pieces.dedup()
  pieces
}

fn piece_of(order: Order) -> Piece {
  Piece { antenna: order.antenna, band: order.band, start: order.first_sample }
}

type Model {
  now: Int = 1000,
  events: List<Event> = [],
  fates: Map<Piece, Fate> = Map(),
  orders: [Order?; 2] = [none, none],
}

// Returns the id of the candidate's capture, or none if it's too old.
fn Model.add(edit self, candidate: Candidate) -> Int? {
  if @now - candidate.sample > 400 { return none }
  var near = List<(Int, Int)>()
  for at, event in @events {
    gap = (event.lead().sample - candidate.sample).abs()
    dm_gap = (event.lead().milli_dm - candidate.milli_dm).abs()
    if gap <= 40 and dm_gap <= toy.dm_step { near.push((gap, at)) }
  }

  if near.min() is some((_, at)) {
    @events[at].members.push(candidate)
    return at + 1
  }

  @events.push(Event { members: [candidate] })
  @events.size
}

fn Model.strengths(self) -> Map<Piece, Int> {
  var strengths = Map<Piece, Int>()
  for event in @events.filter(event => not event.is_dismissed()) {
    for member in event.members {
      strength = event.strength(member)
      for piece in pieces_of(member) {
        strengths[piece] = max(strengths.get(piece) else 0, strength)
      }
    }
  }

  strengths
}

// Returns the strongest and then oldest piece that a disk could save, of those recorded by `time`.
fn Model.best(self, disk_number: Int, time: Int) -> (Piece, Int)? {
  wanted = @strengths().map((piece, strength) => (piece, strength)).filter(((piece, _)) => {
    piece.antenna / 2 == disk_number
      and not @fates.has(piece)
      and piece.start + 50 <= time
      and @now + 30 <= piece.start + 300
  })

  wanted.min_by(((piece, strength)) => (-strength, piece.start, piece.band, piece.antenna))
}

fn Model.next_piece(self, disk_number: Int) -> Piece? {
  if @orders[disk_number] is not none { return none }
  (piece, _) = try @best(disk_number, @now + 29)
  if piece.start + 50 <= @now { piece } else { none }
}

fn Model.should_interrupt(self, disk_number: Int) -> Bool {
  current = piece_of(@orders[disk_number] else return false)
  (piece, strength) = @best(disk_number, @now) else return false
  (strength, -piece.start) > (@strengths().get(current) else -1, -current.start)
}

fn Model.fate(self, piece: Piece) -> Fate {
  if @fates.get(piece) is some(fate) { return fate }
  is_under_way = @orders.any(order => order.map(piece_of) == piece)
  if is_under_way or @now <= piece.start + 300 { :pending } else { :lost_overwritten }
}

fn Model.expect_report(self, report: Report) {
  event = @events[report.capture - 1]
  expect report.lead == event.lead() and report.candidate_count == event.members.size
  expect report.verdict == event.verdict() and report.strength == event.strength(event.lead())
  expect report.is_dismissed == event.is_dismissed()

  var listed = List<(Piece, Fate)>()
  for range in report.ranges {
    expect range.first_sample < range.end_sample and range.end_sample % 50 == 0
    for start in range.first_sample..range.end_sample by 50 {
      for antenna, fate in range.fates {
        listed.push((Piece { antenna, band: range.band, start }, fate))
      }
    }
  }

  expect listed == event.pieces().map(piece => (piece, @fate(piece)))
}

fn Model.is_final(self, event: Event) -> Bool {
  @now > event.lead().sample + 40 + 400
    and event.pieces().all(piece => @now > piece.start + 300 and @fate(piece) != :pending)
}

type DiskNumber = Int where 0 <= it <= 1

type Step =
  | sight(Sighting)
  | wait(UpTo10)
  | ask(DiskNumber)
  | finish(DiskNumber, Outcome, UpTo10)
  | collect

// Takes a step in both, and compares their answers.
fn take_step(edit director: Director, edit model: Model, step: Step) {
  match step {
    :sight(sighting) => {
      candidate = sighting.at(model.now)
      match model.add(candidate) {
        some(id) => expect director.add_candidate(candidate, model.now) == id
        none => expect director.add_candidate(candidate, model.now) fails :too_old
      }
    }
    :wait(time) => model.now += time * time
    :ask(number) => {
      order = director.next_order(number, model.now)
      expect order.map(piece_of) == model.next_piece(number)
      if order is not none { model.orders[number] = order }
    }
    :finish(number, outcome, news_delay) => {
      order = model.orders[number].take() else return
      ended_at = max(order.ordered_at, model.now - news_delay)
      is_whole = ended_at <= order.first_sample + 300
      if outcome == :failed { model.fates[piece_of(order)] = :lost_copy_failed }
      if outcome == :copied {
        model.fates[piece_of(order)] = if is_whole { :saved } else { :lost_copied_late }
      }

      fate = director.finish_copy(order, outcome, ended_at)
      expect fate == model.fate(piece_of(order))
    }
    :collect => while director.take_final_report(model.now) is some(report) {
      model.expect_report(report)
      expect model.is_final(model.events[report.capture - 1])
      model.events[report.capture - 1].is_taken = true
    }
  }
}

fn compare(steps: [Step]) {
  var director = Director.new(toy.settings), model = Model {}
  for step in steps {
    take_step(edit director, edit model, step)
    for number in 0..2 {
      expect director.should_interrupt(number, model.now) == model.should_interrupt(number)
    }

    for at, event in model.events {
      if event.is_taken { continue }
      model.expect_report(director.report(at + 1))
      expect step != :collect or not model.is_final(event)
    }
  }
}

type Steps = List<Step> where it.size <= 40

test "the director agrees with the model" (steps: Steps) { compare(steps) }

// Generated lists are mostly too short for captures to end and be forgotten.
test "the director agrees with the model through a long night" (seed: u64) {
  set_time_limit(120s)
  var rng = random.new(seed), steps = List<Step>()
  for _ in 0..150 {
    steps.push(match rng.below(12) {
      0 => :sight(Sighting {
        age: rng.below(11),
        dm_steps: rng.below(4),
        brightness: rng.below(11),
        beam: rng.below(2),
        is_wide: rng.below(2) == 0,
      })
      1..=3 => :wait(rng.below(11))
      4..=7 => :ask(rng.below(2))
      8..=10 => :finish(rng.below(2), Outcome.all[max(rng.below(6) - 3, 0)], rng.below(11))
      else => :collect
    })
  }

  compare(steps)
}
