// Chooses the best remark about each spell.
import ./almanac { Almanac }
import ./remarks { Remark }
import ./scores { score }
import ./spells { Spells, share_a_spell }

// A remark keeps this share of its score for each better one that sounds like it.
const repeat_discount = 0.88

// Returns at most `limit` remarks, best first. Of two that score the same, the later is fresher.
pub fn choose(almanac: Almanac, found: [Remark], limit: Size) -> List<Remark> {
  claim result.size <= limit
  claim every remark in result { found.has(remark) }
  claim every later in 0..result.size {
    every earlier in 0..later { not share_a_spell(almanac, result[earlier], result[later]) }
  }

  weather = Spells.of(almanac)
  ranked = found.sorted_by(remark => (-score(almanac, remark), -remark.date.day_number()))
  leaders = one_per_spell(weather, ranked, ranked.size)
  one_per_spell(weather, varied(almanac, leaders), limit)
}

// Reorders the remarks, so that a year with many record highs has room for its other stories.
fn varied(almanac: Almanac, ranked: [Remark]) -> List<Remark> {
  claim every remark in result { ranked.has(remark) }

  var scored = List<(F64, Remark)>()
  for index, remark in ranked {
    repeats = ranked[..index].count(better => sound_alike(better, remark))
    scored.push((score(almanac, remark) * repeat_discount.pow(F64(repeats)), remark))
  }

  scored.sorted_by(((points, _)) => -points).map(((_, remark)) => remark)
}

fn sound_alike(a: Remark, b: Remark) -> Bool {
  a.extreme == b.extreme and (a.fact, b.fact) is (:daily(..), :daily(..)) | (:streak(_), :streak(_))
}

spec fn are_apart(weather: Spells, chosen: [Remark]) -> Bool {
  every later in 0..chosen.size {
    every earlier in 0..later { not weather.are_same(chosen[earlier], chosen[later]) }
  }
}

fn one_per_spell(weather: Spells, ranked: [Remark], limit: Size) -> List<Remark> {
  claim result.size <= limit and are_apart(weather, result)
  claim every remark in result { ranked.has(remark) }

  // While there's room, every spell gets its callout.
  claim if result.size < limit {
    every remark in ranked { result.any(other => weather.are_same(other, remark)) }
  }

  var chosen = List<Remark>()
  for remark in ranked {
    if chosen.size < limit and not chosen.any(other => weather.are_same(other, remark)) {
      chosen.push(remark)
    }
  }

  chosen
}
