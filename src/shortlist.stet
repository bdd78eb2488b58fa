// Chooses the best remark about each spell.
import ./almanac { Almanac }
import ./remarks { Remark }
import ./scores { score }
import ./spells { Spells }

// A remark keeps this share of its score for each better one that sounds like it.
const repeat_discount = 0.88

// Returns at most `limit` remarks, best first. Of two that score the same, the later is fresher.
pub fn choose(almanac: Almanac, found: [Remark], limit: Size) -> List<Remark> {
  weather = Spells.of(almanac)
  ranked = found.sorted_by(remark => (-score(almanac, remark), -remark.date.day_number()))
  leaders = one_per_spell(weather, ranked, ranked.size)
  one_per_spell(weather, varied(almanac, leaders), limit)
}

// Reorders the remarks, so that a year with many record highs has room for its other stories.
fn varied(almanac: Almanac, ranked: [Remark]) -> List<Remark> {
  var scored = List<(F64, Remark)>()
  for index, remark in ranked {
    repeats = ranked[..index].count(better => sound_alike(better, remark))
    scored.push((score(almanac, remark) * repeat_discount.pow(F64(repeats)), remark))
  }

  scored.sorted_by(((points, _)) => -points).map(((_, remark)) => remark)
}

fn sound_alike(a: Remark, b: Remark) -> Bool {
  a.extreme == b.extreme and (a.fact, b.fact) is (:daily(..), :daily(..)) | (:streak(_), :streak(_))
}

fn one_per_spell(weather: Spells, ranked: [Remark], limit: Size) -> List<Remark> {
  var chosen = List<Remark>()
  for remark in ranked {
    if chosen.size < limit and not chosen.any(other => weather.are_same(other, remark)) {
      chosen.push(remark)
    }
  }

  chosen
}
