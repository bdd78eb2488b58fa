// Chooses the best remark about each spell.
import ./almanac { Almanac }
import ./remarks { Remark, is_about_rain }
import ./scores { Score, rank, score, to_score }
import ./spells { Spells, share_a_spell }

// A remark keeps this share of its score for each better one that sounds like it.
const repeat_discount = 0.88

pub spec fn are_apart(almanac: Almanac, chosen: [Remark]) -> Bool {
  every later in 0..chosen.size {
    every earlier in 0..later { not share_a_spell(almanac, chosen[earlier], chosen[later]) }
  }
}

// Says that one of `chosen` is from the remark's spell, and that the remark doesn't outrank it.
spec fn is_spoken_for(almanac: Almanac, chosen: [Remark], remark: Remark) -> Bool {
  any other in chosen {
    share_a_spell(almanac, other, remark) and not outranks(almanac, remark, other)
  }
}

// The later ring wins a tie, and on one date temperature wins over rain.
spec fn wins_a_tie(a: Remark, b: Remark) -> Bool {
  a.date.day_number() > b.date.day_number()
    or (a.date.day_number() == b.date.day_number() and not is_about_rain(a) and is_about_rain(b))
}

pub spec fn outranks(almanac: Almanac, a: Remark, b: Remark) -> Bool {
  score(almanac, a) > score(almanac, b)
    or (score(almanac, a) == score(almanac, b) and wins_a_tie(a, b))
}

// Says that both are daily records, or both streaks, of the same extreme.
spec fn is_repeat(a: Remark, b: Remark) -> Bool {
  match a.fact {
    :day(extreme, _, :daily(..)) => b.fact is :day(other, _, :daily(..)) and other == extreme
    :streak(extreme, _) => b.fact is :streak(other, _) and other == extreme
    else => false
  }
}

// Returns the score of `ranked[index]`, less 12% for each remark before it that it repeats.
spec fn discounted(almanac: Almanac, ranked: [Remark], index: Int) -> Score {
  remark = ranked.get(index) else return 0
  repeats = ranked[..index].count(other => is_repeat(other, remark))
  to_score(F64(score(almanac, remark)) * 0.88.pow(F64(repeats)))
}

// Says that whatever in `ranked` has a better discounted score than a chosen remark, or the same
// and wins the tie, was chosen too, and comes before it.
spec fn has_the_best(almanac: Almanac, ranked: [Remark], chosen: [Remark]) -> Bool {
  every place, remark in chosen {
    every worse in 0..ranked.size {
      every better in 0..ranked.size {
        if ranked[worse] == remark
            and (discounted(almanac, ranked, better) > discounted(almanac, ranked, worse)
              or (discounted(almanac, ranked, better) == discounted(almanac, ranked, worse)
                and wins_a_tie(ranked[better], remark))) {
          chosen[..place].has(ranked[better])
        }
      }
    }
  }
}

// Returns at most `limit` remarks, best first.
pub fn choose(almanac: Almanac, found: [Remark], limit: Size) -> List<Remark> {
  claim result.size <= limit and are_apart(almanac, result)
  claim every remark in result { found.has(remark) }

  // While there's room, a remark only gives way to one from its own spell that's at least as good.
  claim if result.size < limit {
    every remark in found { is_spoken_for(almanac, result, remark) }
  }

  // When there isn't, it's the spells with the lowest discounted scores that miss out.
  claim result.size == min(limit, leaders(almanac, found).size)
  claim every remark in result { leaders(almanac, found).has(remark) }
  claim has_the_best(almanac, leaders(almanac, found), result)

  varied(almanac, leaders(almanac, found)).first_items(limit)
}

// Returns the best remark of each spell, best first.
fn leaders(almanac: Almanac, found: [Remark]) -> List<Remark> {
  claim are_apart(almanac, result)
  claim every remark in result { found.has(remark) }
  claim every remark in found { is_spoken_for(almanac, result, remark) }
  claim every later in 0..result.size {
    every earlier in 0..later { not outranks(almanac, result[later], result[earlier]) }
  }

  weather = Spells.of(almanac)
  ranked = found.sorted_by(remark => rank(score(almanac, remark), remark))
  prove every later in 0..ranked.size {
    every earlier in 0..later { not outranks(almanac, ranked[later], ranked[earlier]) }
  }

  var chosen = List<Remark>()
  for index, remark in ranked {
    invariant every other in chosen { ranked[..index].has(other) }
    invariant every done in ranked[..index] { is_spoken_for(almanac, chosen, done) }

    if not chosen.any(other => weather.are_same(other, remark)) { chosen.push(remark) }
  }

  chosen
}

// Reorders the remarks, so that a year with many record highs has room for its other stories.
fn varied(almanac: Almanac, ranked: [Remark]) -> List<Remark> {
  proved require are_apart(almanac, ranked)
  claim is_permutation(result, ranked)
  claim has_the_best(almanac, ranked, result)

  var scored = List<(Score, Remark)>()
  for index, remark in ranked {
    invariant scored.size == index
    invariant every done in 0..index {
      identical(scored[done], (discounted(almanac, ranked, done), ranked[done]))
    }

    repeats = ranked[..index].count(better => sound_alike(better, remark))
    points = to_score(F64(score(almanac, remark)) * repeat_discount.pow(F64(repeats)))
    scored.push((points, remark))
  }

  prove scored.map(((_, remark)) => remark) == ranked
  spec unsorted = scored
  sorted = scored.sorted_by(((points, remark)) => rank(points, remark))
  order = sorted.map(((_, remark)) => remark)

  // Each remark keeps its own discounted score through the sort, and none outranks one before it.
  prove every place in 0..sorted.size { unsorted.has(sorted[place]) }
  prove every place in 0..sorted.size {
    every index in 0..ranked.size {
      if ranked[index] == order[place] { sorted[place] == unsorted[index] }
    }
  }

  prove every place in 0..sorted.size {
    rank(sorted[place].0, sorted[place].1)
      == (-sorted[place].0, -order[place].date.day_number(), is_about_rain(order[place]))
  }

  prove every later in 0..sorted.size {
    every earlier in 0..=later {
      not (sorted[later].0 > sorted[earlier].0
        or (sorted[later].0 == sorted[earlier].0 and wins_a_tie(order[later], order[earlier])))
    }
  }

  order
}

fn sound_alike(a: Remark, b: Remark) -> Bool {
  match (a.fact, b.fact) {
    (:day(first, _, :daily(..)), :day(second, _, :daily(..))) => first == second
    (:streak(first, _), :streak(second, _)) => first == second
    else => false
  }
}
