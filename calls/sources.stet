// Adding, changing and removing known sources.

part of burst

// Names a source, for the candidates that come from now on. Returns its id, which counts from 1 and
// is never used again.
export fn Director.add_source(edit self, terms: Source) -> Int fails Refusal {
  claim if fails { identical(self, old self) }
  claim succeeds == are_good_terms(terms)
  claim @now == old @now and @keeps_other_sources(old self, old @sources_added + 1)
  claim if succeeds {
    result == old @sources_added + 1
      and result == @sources_added
      and @sources.get(result)?.terms == terms
  }

  checked = Terms.of(terms) else fail :bad_source
  @sources_added += 1
  @sources[@sources_added] = Known.new(checked)
  @sources_added
}

// Replaces all of a source's terms. The new percent applies at once to its open captures, so ask
// about each disk afterward, as you would after a candidate.
export fn Director.change_source(edit self, source_id: Int, terms: Source) fails Refusal {
  claim if fails { identical(self, old self) }
  claim succeeds == ((old @sources).has(source_id) and are_good_terms(terms))
  claim @now == old @now and @keeps_other_sources(old self, source_id)
  claim if succeeds { @sources.get(source_id)?.terms == terms }

  // Its own captures take the new percent, and all the others stay as they were.
  claim @captures.size == (old @captures).size and every at, open in old @captures {
    if succeeds and open.source == source_id {
      @captures[at].is_reweighed(open, terms.percent)
    } else {
      identical(@captures[at], open)
    }
  }

  claim capture.are_newest_placed_first(old @captures, @captures)

  spec oldest_sample = @memory.oldest_sample(@now)
  edit known = @sources.get(source_id) else fail :unknown_source
  old_percent = known.terms.percent
  known.terms = Terms.of(terms) else fail :bad_source
  if terms.percent == old_percent { return }
  known.reweigh(source_id, edit @captures, @setup.screening)

  for at, open in @captures {
    invariant every i, other in @captures {
      is_heard(
        if i < at { other } else { (old @captures)[i] },
        @disks,
        oldest_sample,
        @setup.screening,
      )
    }

    if open.source == source_id { ask_afresh(edit @disks, open, @setup.screening) }
  }

  proof other_places_stay(old @captures, @captures, source_id)
}

// Forgets a source, so that no more candidates match it. Its open captures stay as they are.
export fn Director.remove_source(edit self, source_id: Int) fails Refusal {
  claim if fails { identical(self, old self) }
  claim succeeds == (old @sources).has(source_id)
  claim @now == old @now and @keeps_other_sources(old self, source_id)
  claim not @sources.has(source_id)

  if not @sources.has(source_id) { fail :unknown_source }
  @sources.swap_remove(source_id)
}
