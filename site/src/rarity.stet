// How surprising a finding is, in bits: each one more means that it's half as likely. This is a
// rough guide for putting facts in order, and no sentence quotes it.
import ./feats { Feat }
import ./findings { Finding }
import ./league { Game }
import ./scope { Scope }

// Every club has a best of some kind, so an old record starts out only mildly interesting.
const old_record_bits = 2.0

// How often each feat comes up across the league, for the home side and for the visitors.
pub type Odds { at_home: List<F64>, away: List<F64> }
  claim @at_home.size == Feat.all.size and @away.size == Feat.all.size

pub fn Odds.new(all: [Game]) -> Odds {
  Odds { at_home: feat_rates(all, true), away: feat_rates(all, false) }
}

fn feat_rates(all: [Game], is_home: Bool) -> List<F64> {
  games = all.filter(game => game.is_home == is_home)
  Feat.all.map(feat => share(games.count(game => feat.holds(game)), games.size))
}

// The extra games on each side keep a share from being 0 or 1, which would be endlessly surprising.
fn share(count: Int, total: Int) -> F64 { F64(count + 1) / F64(total + 2) }

fn Odds.chance(self, feat: Feat, scope: Scope) -> F64 {
  (at_home, away) = (@at_home[Int(feat)], @away[Int(feat)])
  match scope.venue {
    :anywhere => (at_home + away) / 2.0
    :home => at_home
    :away => away
    :at(ground) => if ground.club == scope.team { at_home } else { away }
  }
}

fn bits(chance: F64) -> F64 { -chance.log2() }

// The surprise in tenths of a bit.
pub fn Odds.rarity(self, finding: Finding, scope: Scope, games: [Game]) -> Int {
  claim never panics

  (10.0 * @surprise(finding, scope, games)).round().to_int_clamped(0, 10_000)
}

fn Odds.surprise(self, finding: Finding, scope: Scope, games: [Game]) -> F64 {
  size = F64(finding.mark.size)
  match finding.topic {
    :streak(feat) => size * bits(@chance(feat, scope))
    :first(feat) => size * bits(@chance(feat, scope)) + bits(1.0 - @chance(feat, scope))
    // The latest game has one chance in n of being the biggest of the last n.
    :latest(_) => F64(games.size - ((finding.equal else finding.better)?.to else 0)).log2()
    // An old run is only as surprising as it's longer than so many games would usually give.
    :longest(feat) =>
      old_record_bits + (size * bits(@chance(feat, scope)) - F64(games.size).log2()) / 4.0
    :biggest(_) => old_record_bits
  }
}
