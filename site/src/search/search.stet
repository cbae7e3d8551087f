// Makes a plan for a project. Each target first gets a load case of its own, and then two cases are
// merged wherever one can do the work of both in fewer stages. Last, the whole test is staged. The
// same project always gives the same plan.
import random
import ../model/plan { LoadCase, Plan }
import ../model/project { Id, Project, Truck }
import ../model/site { Site }
import ./anneal { Draft, anneal }
import ./catalog { Catalog }
import ./kept
import ./pins { BrokenPin }
import ./rating { Goal, rate }
import ./staging { Order, Staging }

pub data Proposal { plan: Plan, broken_pins: List<BrokenPin> }

// The work is cut into short jobs, so that a page can draw between them. A draft is known by the
// section of its first goal, which is the one that any pins belong to.
type Job = tabulate(Truck) | solve(Goal) | merge(Id, Id) | stage | check(Size)

pub type Search {
  catalog: Catalog,
  jobs: List<Job>,
  jobs_done: Size = 0,
  drafts: List<Draft> = [],
  staged: List<LoadCase> = [],
  pub readonly proposal: Proposal,
}
  // Arrangements are rated on the same site that the plan checks them on.
  claim identical(@catalog.site, @proposal.plan.site)
  claim every draft in @drafts { not draft.choices.is_empty() }

pub fn Search.new(project: Project) -> Search {
  claim identical(result.proposal.plan.site.project, project)

  site = Site(project)
  if kept.restore(site) is some(proposal) {
    return Search { catalog: Catalog(site), jobs: [], proposal }
  }

  catalog = Catalog(site)
  goals = catalog.goals
  var jobs = project.trucks.map(truck => Job.tabulate(truck)) + goals.map(goal => Job.solve(goal))
  for index, goal in goals {
    for earlier in goals[..index] { jobs.push(:merge(earlier.section, goal.section)) }
  }

  jobs.push(:stage)
  jobs += List.filled_by(goals.size, index => Job.check(index))
  Search { catalog, jobs, proposal: Proposal { plan: Plan(site), broken_pins: [] } }
}

pub fn Search.is_done(self) -> Bool { @jobs_done == @jobs.size }

pub fn Search.percent_done(self) -> Int {
  if @is_done() { 100 } else { @jobs_done * 100 / @jobs.size }
}

pub fn Search.advance(edit self) {
  claim identical(@proposal.plan.site, old @proposal.plan.site)

  // Each job has its own stream of numbers, so that a pin in one case doesn't disturb the others.
  var rng = random.stream(@catalog.site.project.seed, @jobs_done)
  match @jobs[@jobs_done] {
    :tabulate(truck) => @catalog.add_truck(truck)
    :solve(goal) => {
      draft = pins.solve(edit @catalog, goal, edit @proposal.broken_pins, rng)
      if not draft.choices.is_empty() { @drafts.push(draft) }
    }
    :merge(first, second) => @merge(first, second, edit rng)
    :stage => @staged = @stage(@drafts).cases
    :check(index) => @add_to_plan(index)
  }

  @jobs_done += 1
}

fn Search.draft_for(self, section: Id) -> Size? {
  @drafts.find_where(draft => draft.goals[0].section == section)
}

fn Search.has_pins(self, section: Id) -> Bool {
  @catalog.site.project.pins.any(pin => pin.section == section)
}

fn Search.merge(edit self, first: Id, second: Id, edit rng: random.Rng) {
  if @has_pins(first) and @has_pins(second) { return }
  (host, guest) = if @has_pins(second) { (second, first) } else { (first, second) }
  host_index = @draft_for(host) else return
  guest_index = @draft_for(guest) else return
  goals = @drafts[host_index].goals + @drafts[guest_index].goals

  // Cases that bend each other's sections the wrong way seldom merge, so they aren't worth the
  // time.
  if rate(@catalog, goals, @drafts[host_index].choices).shares.any(share => share < 0.0) { return }
  both = anneal(@catalog, goals, @drafts[host_index].choices, edit rng) else return
  if not @does_the_work_of(both, host_index, guest_index) { return }
  @drafts[host_index] = both
  _ = @drafts.remove(guest_index)
}

// Stages are never saved by giving up part of a target, or by loading less gently.
fn Search.does_the_work_of(self, both: Draft, host: Size, guest: Size) -> Bool {
  if both.choices.is_empty() { return false }
  for index, share in @drafts[host].rating.shares + @drafts[guest].rating.shares {
    if both.rating.shares[index] < min(share, 1.0) { return false }
  }

  together = @stage([copy both])
  apart = @stage([@drafts[min(host, guest)], @drafts[max(host, guest)]])
  together.excess <= apart.excess and together.stage_count() < apart.stage_count()
}

fn Search.stage(self, drafts: [Draft]) -> Staging {
  staging.stage(@catalog.site, drafts.map(draft => Order {
    section_ids: draft.goals.map(goal => goal.section),
    arrivals: draft.choices.map(choice => @catalog.placement(choice)),
    is_optional: not @has_pins(draft.goals[0].section),
  }))
}

fn Search.add_to_plan(edit self, index: Size) {
  case = @staged.get(index) else return
  @proposal.plan.add(case) catch _ { panic("the search proposed a load case that breaks a rule") }
}

// Runs a whole search at once.
pub fn propose(project: Project) -> Proposal {
  claim identical(result.plan.site.project, project)

  var search = Search(project)
  while not search.is_done() { search.advance() }

  search.proposal
}
