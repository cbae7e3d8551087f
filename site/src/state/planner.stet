// Searches again whenever the project changes. The last plan stays until the next one is ready, and
// has its own copy of the project, so it's never measured against the wrong one.
import ../model/pinning
import ../model/review
import ../search/search { Search }
import ./playback
import ./workspace

var proposal = Search(workspace.project).proposal

// This is none once the search is over.
pub var percent_done: Int? = 0

pub live site = @proposal.plan.site
pub live cases = @proposal.plan.cases
pub live broken_pins = @proposal.broken_pins

pub live reviews = review.review_plan(@proposal.plan)
pub live is_searching = @percent_done is not none or @site.project != workspace.project

// The last plan can be steered during a search, unless it's for another bridge, fleet or target.
pub live can_steer = pinning.is_same_test(@site.project, workspace.project)

task search_project {
  restart on workspace.project

  var search = Search(workspace.project)
  while not search.is_done() {
    @percent_done = search.percent_done()
    await sleep(1ms)
    search.advance()
  }

  (@proposal, @percent_done) = (search.proposal, none)
  playback.show_last_stage()
}
