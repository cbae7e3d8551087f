// Plans where to park weighed trucks for a bridge's load test.
import icons { Icon }
import ./state/workspace
import ./views/plan_view { PlanView }

view Page() {
  <div class="app">
    <header class="top-bar">
      <h1><Icon name={icons.truck}/>"Bridge Load Test Positions"</h1>
      <span class="project-name">{workspace.project.name}</span>
    </header>
    <main><PlanView/></main>
  </div>
}
