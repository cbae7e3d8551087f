// The side panel, where the engineer describes the test.
import widgets/tabs
import ./bridge_form { BridgeForm }
import ./sections_form { SectionsForm }
import ./site_form { SiteForm }
import ./trucks_form { TrucksForm }

table Part | label: Str {
  bridge   | "Bridge"
  trucks   | "Trucks"
  sections | "Targets"
  site     | "Site"
}

var part = Part.bridge

pub view Setup() {
  <aside id="setup-panel" class="setup" aria-label="Setup">
    <tabs.Tabs
      id="setup"
      aria-label="Parts of the setup"
      items={Part.all}
      selected={@part}
      on.select={@part = value}
    >
      view label(tab) { {tab.label} }
    </tabs.Tabs>
    <tabs.Panel id="setup">
      match @part {
        :bridge => <BridgeForm/>
        :trucks => <TrucksForm/>
        :sections => <SectionsForm/>
        :site => <SiteForm/>
      }
    </tabs.Panel>
  </aside>
}
