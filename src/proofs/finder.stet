part of finder

// It's a peak so far, and it beats every other in the known slants.
spec fn leads(found: Filter?, seen: Strengths, known: Slants) -> Bool {
  is_strongest(found, seen, 5) or (known == first_slants and is_strongest(found, seen, 1))
}

spec fn Finder.could_hold(self, energies: [F32; max_slant + 1], lean: Int, top: Int) -> Bool {
  require 0 <= lean <= max_slant, top.abs() < 1 << 64

  energies[lean] >= @least_gains[lean] * F32(top) * F32(top)
}

spec fn has_surroundings(known: Slants, peak: Filter) -> Bool {
  lean = peak.slant.abs()
  (every less in 0..7 { less > lean + 1 or has_slant(known, less) })
    and ((lean == 0 and peak.count <= 16)
      or ((lean > 3 or has_slant(known, lean + 3)) and has_slant(known, (lean - 3).abs())))
}

spec fn loud_before(strengths: Strengths, row: Int, limit: Int) -> Int {
  require row <= slants

  if row <= 0 {
    0
  } else {
    loud_before(strengths, row - 1, limit) + loud_in(strengths[row - 1], limit)
  }
}

spec fn unseen_in(energy: F32, spare: F32, limit: u32) -> F32 {
  min(spare + energy * (1.0 / (F32(2.25) * F32(limit + 1) * F32(limit + 1))), F32(64))
}

// The running total of `is_surely_quiet`, before it reaches a slant.
spec fn Finder.most_loud(
  self,
  loud: u32,
  energies: [F32; max_slant + 1],
  known: Slants,
  limit: u32,
  end: Int,
) -> F32 {
  require end <= 7

  if end <= 2 { return F32(loud) }
  @most_loud(loud, energies, known, limit, end - 1)
    + if has_slant(known, end - 1) {
      F32(0)
    } else {
      unseen_in(energies[end - 1], @spare_loud, limit)
    }
}

// The reasons that a verdict gives, for being clear or for being unclear.
spec fn Finder.is_settled(
  self,
  is_clear: Bool,
  seen: Strengths,
  energies: [F32; max_slant + 1],
  known: Slants,
  strongest: Filter?,
) -> Bool {
  top = if strongest is some(peak) { strength(seen, peak.count, peak.slant) } else { 0 }
  loud = loud_in_bank(seen, top / 6)
  (every lean in 2..6 {
    has_slant(known, lean) or not @could_hold(energies, lean, max(top, 128))
  })
    and if strongest is some(peak) and top >= 128 {
      has_surroundings(known, peak)
        and is_clear == (stands_apart(seen, peak) and loud <= 208)
        and if is_clear {
          @most_loud(u32(loud), energies, known, u32(top / 6), 7) <= 208.0
        }
    } else {
      not is_clear
    }
}

proof fn Finder.settles(self, found: Peak?, window: Window, strongest: Filter?) {
  require has_first_slants(window.slants_run), leads(strongest, window.strengths, window.slants_run)
  require @is_settled(
    found is not none,
    window.strengths,
    window.energies,
    window.slants_run,
    strongest,
  )
  require if found is some(peak) {
    strongest == peak.filter and describes(peak, window.strengths)
  }

  claim @is_right(found, window)

  prove every all: Strengths {
    if window.shows(all) and @is_within(all, window.energies) { is_answer(found, all) }
  } by {
    @settles_for(all, found, window.strengths, window.energies, window.slants_run, strongest)
  }
}

proof fn Finder.settles_for(
  self,
  all: Strengths,
  found: Peak?,
  seen: Strengths,
  energies: [F32; max_slant + 1],
  known: Slants,
  strongest: Filter?,
) {
  require has_first_slants(known),
    leads(strongest, seen, known),
    shows(seen, known, all),
    @is_within(all, energies)
  require @is_settled(found is not none, seen, energies, known, strongest)
  require if found is some(peak) { strongest == peak.filter and describes(peak, seen) }

  claim is_answer(found, all)

  spec top = if strongest is some(peak) { strength(seen, peak.count, peak.slant) } else { 0 }
  @no_hidden_rival(all, energies, known, max(top, 128))
  rivals_are_seen(all, seen, known, strongest, max(top, 128))
  if strongest is some(peak) and top >= 128 {
    surroundings_agree(all, seen, known, peak)
    harmonics_agree(all, seen, known, peak)
    prove is_strongest(peak, all, 5)

    loud_is_bracketed(all, seen, known, top / 6)
    if found is not none {
      @rounding_hides_no_loud(
        all,
        u32(loud_in_bank(seen, top / 6)),
        energies,
        known,
        u32(top / 6),
        7,
      )
    }
  }
}

proof fn Finder.no_hidden_rival(
  self,
  all: Strengths,
  energies: [F32; max_slant + 1],
  known: Slants,
  top: Int,
) {
  require 128 <= top < 1 << 32, has_first_slants(known), @is_within(all, energies)
  require every lean in 2..6 {
    has_slant(known, lean) or not @could_hold(energies, lean, top)
  }

  claim has_rivals(known, all, top)

  prove every slant in -5..6 {
    every count in 2..34 {
      if is_threadlike(count, slant) and slant.abs() >= 2 and strength(all, count, slant) >= top {
        @could_hold(energies, slant.abs(), top)
      }
    }
  } by {
    rounding_hides_no_rival(
      energies[slant.abs()],
      @least_gains[slant.abs()],
      strength(all, count, slant),
      top,
    )
  }
}

// Every peak that's this strong is in a known slant.
spec fn has_rivals(known: Slants, all: Strengths, top: Int) -> Bool {
  every slant in -5..6 {
    every count in 2..34 {
      peak_height(all, count, slant) < top or has_slant(known, slant.abs())
    }
  }
}

proof fn rounding_hides_no_rival(energy: F32, gain: F32, own: Int, top: Int) {
  require 128 <= top <= own < 1 << 32, 0.0 <= energy <= 1e30, bounds_strength(energy, gain, own)

  claim energy >= gain * F32(top) * F32(top)
}

proof fn rivals_are_seen(
  all: Strengths,
  seen: Strengths,
  known: Slants,
  strongest: Filter?,
  top: Int,
) {
  require top > 0,
    shows(seen, known, all),
    has_rivals(known, all, top),
    leads(strongest, seen, known)

  claim every slant in -5..6 {
    every count in 2..34 {
      own = peak_height(all, count, slant)
      if own >= top {
        own == peak_height(seen, count, slant) and (known != first_slants or slant.abs() <= 1)
      }
    }
  }

  prove every slant in -5..6 {
    every count in 2..34 {
      if peak_height(all, count, slant) >= top {
        peak_height(all, count, slant) == peak_height(seen, count, slant)
      }
    }
  } by {
    peak_is_seen(all, seen, known, count, slant)
  }
}

proof fn peak_is_seen(all: Strengths, seen: Strengths, known: Slants, count: Int, slant: Int) {
  require shows(seen, known, all), has_slant(known, slant.abs()), peak_height(all, count, slant) > 0

  claim peak_height(seen, count, slant) == peak_height(all, count, slant)
}

proof fn surroundings_agree(all: Strengths, seen: Strengths, known: Slants, peak: Filter) {
  require shows(seen, known, all), has_surroundings(known, peak)

  claim peak_height(seen, peak.count, peak.slant) == peak_height(all, peak.count, peak.slant)
  claim stands_apart(seen, peak) == stands_apart(all, peak)
  claim slant_noise(seen, peak) == slant_noise(all, peak)
  claim every slant in peak.slant - 1..peak.slant + 2 {
    every count in 0..40 { strength(seen, count, slant) == strength(all, count, slant) }
  }

  prove every slant in peak.slant - 1..peak.slant + 2 {
    every count in 0..40 { strength(seen, count, slant) == strength(all, count, slant) }
  }

  prove slant_noise(seen, peak) == slant_noise(all, peak)
}

proof fn harmonics_agree(all: Strengths, seen: Strengths, known: Slants, peak: Filter) {
  require shows(seen, known, all), has_surroundings(known, peak)

  claim every times in 2..7 {
    has_fundamental(seen, peak, times) == has_fundamental(all, peak, times)
  }

  prove every times in 2..7 {
    every count in 5..31 {
      every slant in -5..6 {
        is_fundamental(seen, count, slant, peak, times)
          == is_fundamental(all, count, slant, peak, times)
      }
    }
  } by {
    fundamental_is_seen(all, seen, count, slant, peak, times)
  }
}

spec fn agree_up_to(all: Strengths, seen: Strengths, lean: Int) -> Bool {
  every slant in -lean..lean + 1 {
    every count in 0..40 { strength(seen, count, slant) == strength(all, count, slant) }
  }
}

proof fn fundamental_is_seen(
  all: Strengths,
  seen: Strengths,
  count: Int,
  slant: Int,
  peak: Filter,
  times: Int,
) {
  require agree_up_to(all, seen, peak.slant.abs() + 1), 2 <= times <= 6, 5 <= count <= 30

  claim is_fundamental(seen, count, slant, peak, times)
    == is_fundamental(all, count, slant, peak, times)
}

// How many filters are loud in the slants that aren't known, up to a lean.
spec fn loud_unseen(all: Strengths, known: Slants, limit: Int, end: Int) -> Int {
  require end <= 7
  claim 0 <= result <= 64 * max(end - 2, 0)

  if end <= 2 { return 0 }
  loud_unseen(all, known, limit, end - 1)
    + if has_slant(known, end - 1) { 0 } else { loud_at(all, end - 1, limit) }
}

proof fn loud_is_bracketed(all: Strengths, seen: Strengths, known: Slants, limit: Int) {
  require shows(seen, known, all), has_first_slants(known)

  claim loud_in_bank(seen, limit) <= loud_in_bank(all, limit)
  claim loud_in_bank(all, limit) <= loud_in_bank(seen, limit) + loud_unseen(all, known, limit, 7)

  prove every row in 0..slants { loud_in(seen[row], limit) <= loud_in(all[row], limit) } by {
    fewer_are_loud(seen[row], all[row], limit)
  }

  prove every row in 0..slants {
    if has_slant(known, (row - 6).abs()) { loud_in(all[row], limit) <= loud_in(seen[row], limit) }
  } by {
    fewer_are_loud(all[row], seen[row], limit)
  }

  unfold loud_unseen(all, known, limit, 7) 6
}

proof fn fewer_are_loud(weak: [u32], strong: [u32], limit: Int) {
  require weak.size == strong.size, every k in 0..weak.size { weak[k] <= strong[k] }

  claim loud_in(weak, limit) <= loud_in(strong, limit)

  if weak.size > 0 {
    fewer_are_loud(weak[..weak.size - 1], strong[..weak.size - 1], limit)
  }
}

proof fn Finder.rounding_hides_no_loud(
  self,
  all: Strengths,
  loud: u32,
  energies: [F32; max_slant + 1],
  known: Slants,
  limit: u32,
  end: Int,
) {
  require 2 <= end <= 7, loud <= 208, limit < 1 << 30, 0.0 <= @spare_loud <= 64.0
  require every lean in 2..7 {
    0.0 <= energies[lean] <= 1e30
      and bounds_loud(energies[lean], @spare_loud, limit, loud_at(all, lean, limit))
  }

  spec most = @most_loud(loud, energies, known, limit, end)
  spec total = loud + loud_unseen(all, known, limit, end)
  claim covers(most, total, end)
  claim if most <= 208.0 { total <= 208 }

  if end > 2 {
    @rounding_hides_no_loud(all, loud, energies, known, limit, end - 1)
    spec before = @most_loud(loud, energies, known, limit, end - 1)
    spec counted = loud + loud_unseen(all, known, limit, end - 1)
    if has_slant(known, end - 1) {
      sum_covers(before, counted, end - 1, F32(0), 0)
    } else {
      unseen_is_enough(energies[end - 1], @spare_loud, limit, loud_at(all, end - 1, limit))
      sum_covers(
        before,
        counted,
        end - 1,
        unseen_in(energies[end - 1], @spare_loud, limit),
        loud_at(all, end - 1, limit),
      )
    }
  }

  covered_total_is_whole(most, total, end)
}

// Each of the terms has lost less than a fiftieth to rounding.
spec fn covers(most: F32, total: Int, terms: Int) -> Bool {
  opaque

  0 <= total <= 1000
    and 0 <= terms <= 7
    and F64(total) - 0.02 * F64(terms) <= F64(most) <= 100.0 * F64(terms + 1)
}

proof fn sum_covers(most: F32, total: Int, terms: Int, more: F32, loud: Int) {
  require covers(most, total, terms), terms < 7, total <= 900, 0 <= loud <= 64
  require F64(loud) - 0.01 <= F64(more) <= 64.0

  claim covers(most + more, total + loud, terms + 1)
}

proof fn covered_total_is_whole(most: F32, total: Int, terms: Int) {
  require covers(most, total, terms)

  claim if most <= 208.0 { total <= 208 }
}

proof fn unseen_is_enough(energy: F32, spare: F32, limit: u32, loud: Int) {
  require 0.0 <= energy <= 1e30, 0.0 <= spare <= 64.0, limit < 1 << 30, 0 <= loud <= 64
  require bounds_loud(energy, spare, limit, loud)

  claim F64(loud) - 0.01 <= F64(unseen_in(energy, spare, limit)) <= 64.0
}
