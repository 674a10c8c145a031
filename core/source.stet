// The sources that the daemon has named, such as a pulsar to hold back or a repeater to favor.

import ./capture { Capture, Detection }
import ./interference { Screening }

// Which candidates are a source's, and what they count for. Any numbers may be passed, and bad ones
// are refused.
pub data Source {
  // Its range of dispersion measures, in thousandths. Both ends are included.
  lowest_milli_dm: Int,
  highest_milli_dm: Int,
  // The beams that see it. A sidelobe in any other beam counts as new.
  beams: List<Int>,
  // Its strength is this share of its signal-to-noise ratio, from 0 to 1,000.
  percent: Int,
  // A candidate that's brighter than this counts as new. If it's 0, there's no ceiling.
  milli_snr_ceiling: Int = 0,
  // How many of its captures may take a place, since it was added. If it's 0, there's no cap.
  cap: Int = 0,
}

// A source whose numbers have been checked.
pub type Terms = Source where it.is_valid()

fn Source.is_valid(self) -> Bool {
  0 <= @lowest_milli_dm <= @highest_milli_dm
    and not @beams.is_empty()
    and 0 <= @percent <= 1000
    and @milli_snr_ceiling >= 0
    and @cap >= 0
}

// A source that hasn't been removed.
pub type Known { pub terms: Terms, pub readonly places_taken: Size = 0 }

pub fn Known.new(take terms: Terms) -> Known { Known { terms } }

pub spec fn Known.is_used_up(self) -> Bool { 0 < @terms.cap <= @places_taken }

// Gives one of its captures a place or caps it, if that's strong enough for the first time.
pub fn Known.decide_place(edit self, edit subject: Capture, screening: Screening) {
  spec is_due = (old subject).place == :undecided and (old subject).is_strong(screening)
  spec gets_place = is_due and not (old self).is_used_up()

  claim subject.is_reweighed(old subject, subject.percent)
  claim subject.place
    == if gets_place { :taken } else if is_due { :capped } else { (old subject).place }
  claim @terms == old @terms
  claim @places_taken == old @places_taken + if gets_place { 1 } else { 0 }

  if subject.place != :undecided or subject.is_dismissed(screening) { return }
  if @terms.cap == 0 or @places_taken < @terms.cap {
    @places_taken += 1
    subject.set_place(:taken)
  } else {
    subject.set_place(:capped)
  }
}

// Gives its percent to its own captures, which are those with its id, and decides the ones that
// this brings up. If there are too few places, the newest get them.
pub fn Known.reweigh(edit self, id: Int, edit captures: List<Capture>, screening: Screening) {
  claim @has_reweighed(old self, id, old captures, captures, 0, screening)

  for at in reverse 0..captures.size {
    invariant @has_reweighed(old self, id, old captures, captures, at, screening)

    edit open = captures[at]
    if open.source != id { continue }
    open.set_percent(@terms.percent)
    @decide_place(edit open, screening)
  }
}

// Whether its captures from a position on have taken its percent and been decided, newest first,
// and no other capture has changed.
pub spec fn Known.has_reweighed(
  self,
  was: Known,
  id: Int,
  before: [Capture],
  after: [Capture],
  from: Int,
  screening: Screening,
) -> Bool {
  given = @places_taken - was.places_taken
  @terms == was.terms
    and after.size == before.size
    and given == capture.count_placed(after, id) - capture.count_placed(before, id)
    and (given == 0 or given > 0 and not 0 < @terms.cap < @places_taken)
    and (every at, open in before {
      if at < from or open.source != id {
        identical(after[at], open)
      } else {
        after[at].is_reweighed(open, @terms.percent)
          and if open.place == :undecided and after[at].is_strong(screening) {
            after[at].place == :taken or after[at].place == :capped and @is_used_up()
          } else {
            after[at].place == open.place
          }
      }
    })
    and capture.are_newest_placed_first(before, after)
}

// Returns the id of the source that a detection matches. If it matches several, that's the one with
// the highest percent, and then the lowest id.
pub fn find_match(sources: Map<Int, Known>, seen: Detection) -> Int? {
  claim if result is some(id) { sources.has(id) }
  claim is_match(result, sources, seen)

  var best: Int? = none, best_percent = -1
  for id, known in sources {
    invariant if best is some(rival) {
      sources.get(rival) is some(own)
        and own.terms.describes(seen)
        and own.terms.percent == best_percent
    } else {
      best_percent == -1
    }

    invariant every done, other in sources {
      if not _rest.has(done) and other.terms.describes(seen) {
        best is some(rival)
          and (best_percent > other.terms.percent
            or best_percent == other.terms.percent and rival <= done)
      }
    }

    terms = known.terms
    is_better = terms.percent > best_percent
      or terms.percent == best_percent and best is some(rival) and id < rival
    if is_better and terms.matches(seen) { (best, best_percent) = (id, terms.percent) }
  }

  best
}

fn Source.matches(self, seen: Detection) -> Bool {
  claim result == @describes(seen)

  @lowest_milli_dm <= seen.pulse.milli_dm <= @highest_milli_dm
    and (@milli_snr_ceiling == 0 or seen.milli_snr <= @milli_snr_ceiling)
    and @beams.has(seen.beam)
}

// Whether a detection belongs to the source with that id, or to none.
pub spec fn is_match(found: Int?, sources: Map<Int, Known>, seen: Detection) -> Bool {
  id = found else return every _, other in sources { not other.terms.describes(seen) }
  own = sources.get(id) else return false
  own.terms.describes(seen) and every other_id, other in sources {
    if other.terms.describes(seen) {
      own.terms.percent > other.terms.percent
        or own.terms.percent == other.terms.percent and id <= other_id
    }
  }
}

spec fn Source.describes(self, seen: Detection) -> Bool {
  is_giant = @milli_snr_ceiling != 0 and seen.milli_snr > @milli_snr_ceiling
  is_outside = seen.pulse.milli_dm < @lowest_milli_dm or seen.pulse.milli_dm > @highest_milli_dm
  not is_giant and not is_outside and any beam in @beams { beam == seen.beam }
}
