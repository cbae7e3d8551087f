// How good an arrangement of trucks is.
import ../model/project { Id, Section }
import ../model/site { Site, per_kilo }
import ./catalog { Catalog, Choice }
import ./estimate { Estimate, estimate }

// A target at one of the site's checks. `bending` is in N·m, and is negative for hogging.
pub data Goal { section: Id, check: Size, bending: F64 }

pub fn Goal.for_section(site: Site, section: Section) -> Goal? {
  target = try section.target
  check = site.checks.find_where(each => each.at() == section.at.units)
    else panic("every section is checked")
  Goal { section: section.id, check, bending: F64(section.sense.sign * target * per_kilo) }
}

// `shares` is how much of each goal the last stage reaches, where 1 is all of it, and `overshoot`
// is how far past them the trucks ever go. `usage` is the most of any limit that's used, and
// `driving` is how far they all go, in lengths of their routes.
pub data Rating {
  shares: List<F64>,
  overshoot: F64,
  usage: F64,
  trucks: Size,
  staging: Estimate,
  driving: F64,
}

pub fn rate(catalog: Catalog, goals: [Goal], choices: [Choice]) -> Rating {
  var shares = List<F64>(), overshoot = 0.0
  for goal in goals {
    var share = 0.0, peak = 1.0
    for choice in choices {
      berth = catalog.routes[choice.route].berths[choice.berth]
      extreme = if goal.bending > 0.0 {
        berth.highest[goal.check]
      } else {
        berth.lowest[goal.check]
      }

      peak = max(peak, (share + extreme) / goal.bending)
      share += berth.parked[goal.check]
    }

    shares.push(share / goal.bending)
    overshoot += peak - 1.0
  }

  Rating {
    shares,
    overshoot,
    usage: usage(catalog, choices),
    trucks: choices.size,
    staging: estimate(catalog, choices),
    driving: driving(catalog, choices),
  }
}

pub fn Rating.is_safe(self) -> Bool { @usage <= 1.0 }

// Steep stages can cost more than a target is worth, but they're only a matter of preference. So
// reaching a target, or getting it above 0%, comes before any cost.
pub fn Rating.is_better_than(self, other: Rating) -> Bool {
  (mine, theirs) = (@misses(), other.misses())
  if mine == theirs { @cost() < other.cost() } else { mine < theirs }
}

// How many goals aren't reached, and how many would be reported as 0%.
fn Rating.misses(self) -> (Int, Int) {
  (@shares.count(share => share < 1.0), @shares.count(share => share < 0.01))
}

// Lower is better. The weights are mostly on the targets, and then on gentle stages and few of
// them. The rest decides between arrangements that are otherwise as good. An overload earns
// nothing, since the shares are scaled back as if the trucks were light enough to be safe.
pub fn Rating.cost(self) -> F64 {
  // A case has to be worth its first stage.
  var cost = 8.0 * F64(min(@trucks, 1)) + 2.0 * F64(@trucks), achieved = 0.0
  for share in @shares {
    safe_share = share / max(1.0, @usage)
    if safe_share < 1.0 { cost += 30.0 + 1000.0 * (1.0 - safe_share) }
    achieved += safe_share.clamp(0.0, 1.0) / F64(@shares.size)
  }

  cost + achieved * @staging_cost() + 30.0 * @overshoot + 5.0 * @usage + @driving
}

// A small target elsewhere can call for a great many stages, or for steep ones. So this levels off,
// and is charged in proportion to what's achieved, or the search would hold the trucks back.
fn Rating.staging_cost(self) -> F64 {
  jumps = @staging.jumps
  steepness = if jumps > 0.0 { 24.0 + 150.0 * jumps / (jumps + 0.4) } else { 0.0 }
  60.0 * ((5.0 + F64(max(@staging.stages, 1))) / 6.0).ln() + steepness
}

// The search spends most of its time here.
fn usage(catalog: Catalog, choices: [Choice]) -> F64 {
  var standing = List.filled(catalog.site.checks.size, 0.0), most = 0.0
  for choice in choices {
    berth = catalog.routes[choice.route].berths[choice.berth]
    for index, check in catalog.site.checks {
      sagging = (standing[index] + berth.highest[index]) / F64(check.sagging_limit)
      hogging = -(standing[index] + berth.lowest[index]) / F64(check.hogging_limit)
      if sagging > most { most = sagging }
      if hogging > most { most = hogging }
      standing[index] += berth.parked[index]
    }
  }

  most
}

fn driving(catalog: Catalog, choices: [Choice]) -> F64 {
  var total = 0.0
  for choice in choices {
    total += F64(choice.berth) / F64(catalog.routes[choice.route].berths.size)
  }

  total
}
