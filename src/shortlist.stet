// Chooses the best remark about each spell.
import ./almanac { Almanac }
import ./remarks { Remark }
import ./scores { score }
import ./spells { Spells }

// Returns at most `limit` remarks, best first. Of two that score the same, the later is fresher.
pub fn choose(almanac: Almanac, found: [Remark], limit: Size) -> List<Remark> {
  ranked = found.sorted_by(remark => (-score(almanac, remark), -remark.date.day_number()))
  one_per_spell(Spells.of(almanac), ranked, limit)
}

fn one_per_spell(weather: Spells, ranked: [Remark], limit: Size) -> List<Remark> {
  var chosen = List<Remark>()
  for remark in ranked {
    if chosen.size < limit and not chosen.any(other => weather.are_same(other, remark)) {
      chosen.push(remark)
    }
  }

  chosen
}
