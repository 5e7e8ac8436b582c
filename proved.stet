// The package's promises, put in plain sums of the scores, and proved of real calls. This file is
// only here for its proofs, and the package's users can't import it.
import ./slow_method {
  agrees_with_slow_method, allowed_unless_too_deep, as_stretches, best_stretch, dips_too_deep,
  slow_method, stretch, totals_are_climbs,
}
import ./streaks {
  AllStreaks, Finder, LimitedFinder, Limits, Overflow, Streak, are_best, are_in_order, covers,
  first_overflows_at, first_overflows_within, heights_of, heights_of_prefix, is_allowed,
  is_allowed_answer, is_answer, is_choice, is_limited_answer, is_lowest, is_refused,
  is_refused_within, last_lowest, last_settling, overflows_at, overflows_within, reaching, repeated,
  rises, settles_at,
}

part proved_limits

// Scoring each number as itself covers every sequence that a score function could give.
pub fn find_in_scores(scores: [Int]) -> List<Streak> {
  claim never panics
  claim terminates

  // They come in order, and never overlap.
  claim if succeeds {
    every later in 0..result.size {
      every earlier in 0..later { result[earlier].end <= result[later].start }
    }
  }

  claim if succeeds {
    every streak in result { is_high_scoring(scores, streak) }
  }

  // If any item scores above zero, a best stretch of the whole sequence is among them.
  claim if succeeds and scores.any(score => score > 0) {
    any streak in result { is_unbeaten(scores, streak.total) }
  }

  claim if succeeds {
    as_stretches(result) == slow_method(scores, none, 0, scores.size)
  }

  // It fails only if there's a total that it couldn't return.
  claim succeeds == is_unbeaten(scores, Int.max_value())

  // It names the first item at which such a stretch ends.
  claim if fails Overflow(overflow) {
    at = overflow.position
    at < scores.size
      and (any start in 0..at + 1 { scores[start..at + 1].sum() > Int.max_value() })
      and every end in 0..at + 1 {
        every start in 0..end { scores[start..end].sum() <= Int.max_value() }
      }
  }

  prove scores.map(score => score) == scores
  proof totals_are_climbs(scores)
  found = streaks.find(scores, score => score)
  proof agrees_with_slow_method(scores, none, found)
  proof all_are_high_scoring(scores, found)
  proof has_a_best_stretch(scores, found)
  found
}

// Its total is right and is positive, and trimming either end would lower it.
spec fn is_high_scoring(scores: [Int], streak: Streak) -> Bool {
  streak.start < streak.end <= scores.size
    and streak.total == scores[streak.start..streak.end].sum()
    and streak.total > 0
    and every cut in streak.start + 1..streak.end {
      scores[cut..streak.end].sum() < streak.total
        and scores[streak.start..cut].sum() < streak.total
    }
}

// No stretch of the sequence totals more than this.
spec fn is_unbeaten(scores: [Int], total: Int) -> Bool {
  every end in 0..scores.size + 1 {
    every start in 0..end { scores[start..end].sum() <= total }
  }
}

pub type Step = push(Int) | push_run(Int, Int) | take_settled

// However the scores are fed in, singly or in runs, and the streaks taken, they add up to the slow
// method's answer for the items that were accepted.
pub fn feed_gradually(steps: [Step]) -> (List<Int>, List<Streak>) {
  claim as_stretches(result.1) == slow_method(result.0, none, 0, result.0.size)

  var finder = Finder.new(), accepted = List<Int>(), found = List<Streak>()
  for step in steps {
    invariant finder.scores == accepted and finder.taken == found

    match step {
      :push(score) => {
        finder.push(score) catch _ { continue }
        accepted.push(score)
      }
      :push_run(score, length) => {
        finder.push_run(score, length) catch _ { continue }
        accepted.grow_by(length, score)
      }
      :take_settled => found.append(finder.take_settled())
    }
  }

  found.append(finder.finish())
  proof agrees_with_slow_method(accepted, none, found)
  (accepted, found)
}

// take_settled holds back only what a later score can change. This returns the streaks that it held
// back, and what there is in their place after one more gain.
pub fn gain_after_taking(take finder: Finder, gain: Int) -> (List<Streak>, List<Streak>) {
  spec heights = heights_of(old finder.scores)

  // Every rise since the last lowest point lies in one of the streaks that were held back.
  claim if succeeds {
    every end in 0..heights.size {
      every start in last_lowest(heights)..end {
        if rises(heights, start, end) { covers(result.0, start, end) }
      }
    }
  }

  // A gain that's as large as the best stretch so far absorbs them all.
  claim if succeeds and is_unbeaten(old finder.scores, gain) {
    every held in result.0 {
      any streak in result.1 { streak.start <= held.start and held.end < streak.end }
    }
  }

  spec scores = finder.scores
  _ = finder.take_settled()
  spec taken = finder.taken
  held = (copy finder).finish()
  finder.push(gain)
  after = finder.finish()
  proof if is_unbeaten(scores, gain) { gain_absorbs(scores, gain, taken, held, after) }
  (held, after)
}

proof fn gain_absorbs(scores: [Int], gain: Int, taken: [Streak], held: [Streak], after: [Streak]) {
  spec heights = heights_of(scores)
  spec lowest = last_lowest(heights)

  require is_unbeaten(scores, gain), is_answer(heights[..lowest + 1], taken)
  require is_answer(heights, taken + held), is_answer(heights_of(scores + [gain]), taken + after)

  claim every each in held {
    any streak in after { streak.start <= each.start and each.end < streak.end }
  }

  if held.size > 0 {
    totals_are_climbs(scores)

    // A streak before the last lowest point would have been taken.
    prove every index in 0..held.size {
      lowest <= held[index].start < held[index].end <= scores.size
    } by {
      streak = held[index]
      if streak.end <= lowest { prove covers(taken, streak.start, streak.end) }
    }

    prove heights_of(scores + [gain]) == heights + [heights[scores.size] + gain]

    // The gain makes one rise of everything since that point, so one streak has to cover it.
    prove rises(heights_of(scores + [gain]), lowest, scores.size + 1)
  }
}

proof fn all_are_high_scoring(scores: [Int], found: [Streak]) {
  require is_answer(heights_of(scores), found)
  claim every streak in found { is_high_scoring(scores, streak) }

  totals_are_climbs(scores)
}

proof fn has_a_best_stretch(scores: [Int], found: [Streak]) {
  require as_stretches(found) == slow_method(scores, none, 0, scores.size)
  claim if scores.any(score => score > 0) {
    any streak in found { is_unbeaten(scores, streak.total) }
  }

  if scores.find_where(score => score > 0) is some(at) {
    best = best_stretch(scores, none, 0, scores.size)
    prove 0 < stretch(scores, at, at + 1).total <= best.total
    prove found[slow_method(scores, none, 0, best.start).size].total == best.total
  }
}
