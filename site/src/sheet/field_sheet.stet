// The whole plan on one page, to print and take to the site.
import browser
import icons { Icon }
import ../drawing/axis { Axis }
import ../drawing/deck { Deck, TruckInLane }
import ../drawing/deck_layout { DeckLayout }
import ../drawing/diagram { Chart, Diagram }
import ../drawing/halt_symbols { HaltSymbols }
import ../drawing/scale { Scale }
import ../model/plan { LoadCase }
import ../model/review { StageReview }
import ../state/planner
import ../state/screen
import ../views/listings
import ../views/text_table { Listing, TextTable }
import ../views/wording
import ./sheet_listings

const drawing_width = 860.0
const paper_width = 680  // A4, less margins of 15 mm.
const disclaimer = "This draft comes from a simple continuous beam model, with no dead load, impact or sharing between girders. The engineer in charge has to check it before it's used."

live project = planner.site.project
live broken_pins = planner.broken_pins.map(broken => wording.broken_pin(@project, broken))

pub view FieldSheet() {
  if planner.is_searching {
    <p role="status">"Searching…"</p>
    return
  }

  <div class="row sheet-tools">
    <button on.click={download_csv()}><Icon name={icons.download}/>"Download CSV"</button>
    <button on.click={Window.print()}><Icon name={icons.printer}/>"Print"</button>
  </div>
  <article class="sheet light">
    <header>
      <h2>"{@project.name}: load test field sheet"</h2>
      <span class="badge warning">"Draft"</span>
    </header>
    <p class="hint">{disclaimer}</p>
    <TitledTable listing={sheet_listings.sections(@project, planner.cases)}/>
    <TitledTable listing={sheet_listings.trucks(@project)}/>
    <Notes notes={sheet_listings.assumptions(@project) + @broken_pins}/>
    if planner.cases.is_empty() { <p>"There are no load cases in this plan."</p> }
    for index, case in planner.cases key index {
      stages = planner.reviews.get(index) else continue
      <CaseSheet index={index} case={case} stages={stages}/>
    }
    <footer><span>"Checked by"</span><span>"Date"</span></footer>
  </article>
}

view CaseSheet(index: Size, case: LoadCase, stages: List<StageReview>) {
  scale = Scale(drawing_width, @project.length())
  layout = DeckLayout(scale, @project.lanes)
  predictions = listings.in_parts(
    listings.predictions(@project, index, case),
    min(screen.sheet_width, paper_width),
  )

  <section class="case">
    <h3>"Case {index + 1}: {wording.case_title(@project, case)}"</h3>
    <Deck
      project={@project}
      layout={layout}
      role="img"
      aria-label="The deck at the end of case {index + 1}"
    >
      for parked in case.arrivals key parked.truck.id {
        <TruckInLane parked={parked} fleet={@project.trucks} layout={layout}/>
      }
      <HaltSymbols index={index} case={case} layout={layout}/>
    </Deck>
    <Diagram
      aria-label="Bending at each stage of case {index + 1}"
      project={@project}
      chart={Chart { scale, axis: Axis(200.0, @project, stages) }}
      trucks={case.arrivals}
      earlier={case.stages_before(case.readings.size - 1)}
      swings={[]}
    />
    if case.readings.any(at => not case.is_final(at)) {
      <p class="hint">"▲ is a truck's front axle at a halt, with its stage where there's room."</p>
    }
    <TitledTable class="moves" listing={sheet_listings.moves(@project, index, case, stages)}/>
    for part, listing in predictions key part {
      <TitledTable listing={listing}/>
    }
    <Notes notes={listings.cautions(@project, index, stages)}/>
  </section>
}

view TitledTable(listing: Listing, ...div) {
  <div class="listing" ...>
    <h4>{listing.title}</h4>
    <TextTable listing={listing}/>
  </div>
}

view Notes(notes: List<Text>) {
  if not notes.is_empty() {
    <ul class="notes">
      for index, note in notes key index { <li>{note}</li> }
    </ul>
  }
}

fn download_csv() {
  var tables: List<Listing> = [
    sheet_listings.sections(@project, planner.cases),
    sheet_listings.trucks(@project),
  ]
  var notes = sheet_listings.assumptions(@project) + @broken_pins
  for index, case in planner.cases {
    // A spreadsheet would read a bare 1.10 as 1.1.
    tables.push(
      sheet_listings.moves(@project, index, case, planner.reviews[index], prefix: "Stage ")
    )
    tables.push(listings.predictions(@project, index, case, prefix: "Stage "))
    notes += listings.cautions(@project, index, planner.reviews[index])
  }

  text = sheet_listings.to_csv("{@project.name}: draft field sheet", tables, notes + [disclaimer])
  Files.download(File([text], "field-sheet.csv"))
}
