// Looks for a good arrangement by simulated annealing. It takes every change that lowers the cost,
// and some that don't, fewer and fewer of them as it cools.
import random
import ./catalog { Catalog, Choice }
import ./moves
import ./rating { Goal, Rating, rate }

const rounds = 4
const tries_a_round = 4000
const hottest = 30.0
const coolest = 0.3
const strictness = 100.0

// A load case that's being worked on.
pub data Draft { goals: List<Goal>, choices: List<Choice>, rating: Rating }

// Returns the best safe arrangement that it meets, which has all the pinned trucks of `start`. It
// may pass through unsafe ones on the way, since that's often the short way round a tight limit.
pub fn anneal(
  catalog: Catalog,
  goals: List<Goal>,
  start: List<Choice>,
  edit rng: random.Rng,
) -> Draft? {
  first = Draft { goals, choices: start, rating: rate(catalog, goals, start) }
  var best: Draft? = if first.rating.is_safe() { first } else { none }
  for _ in 0..rounds { cool(catalog, first, edit best, edit rng) }

  best
}

fn cool(catalog: Catalog, start: Draft, edit best: Draft?, edit rng: random.Rng) {
  var current = start
  for tried in 0..tries_a_round {
    var choices = current.choices
    if not moves.vary(catalog, start.goals, edit choices, edit rng) { continue }
    next = Draft { goals: start.goals, choices, rating: rate(catalog, start.goals, choices) }
    if next.rating.is_safe()
        and (best.map(draft => next.rating.is_better_than(draft.rating)) else true) {
      best = next
    }

    temperature = hottest * (coolest / hottest).pow(F64(tried) / F64(tries_a_round))
    if rng.float()
        < (energy(current.rating, temperature) - energy(next.rating, temperature)).exp() {
      current = next
    }
  }
}

// An overload matters little while it's hot, and a great deal once it's cool. If it mattered
// sooner, the search would settle for the first narrow gap between two limits that it found.
fn energy(rating: Rating, temperature: F64) -> F64 {
  (rating.cost() + strictness / temperature * max(0.0, rating.usage - 1.0)) / temperature
}
