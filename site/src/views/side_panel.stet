import widgets/tabs
import ../state/painting
import ./art_reports { ArtReports }
import ./missing_panel { MissingPanel }
import ./rules_panel { RulesPanel }
import ./tileset_panel { TilesetPanel }

table Section | label: Str {
  missing     | "Missing"
  rules       | "Rules"
  tileset     | "Tileset"
}

pub view SidePanel() {
  var selected = Section.missing

  <aside class="side-panel" aria-label="Pieces and rules">
    <tabs.Tabs
      id="side"
      aria-label="Panels"
      items={Section.all}
      selected={@selected}
      on.select={@selected = value}
    >
      view label(section) { {section.label} <Count section={section}/> }
    </tabs.Tabs>
    <ArtReports/>
    <tabs.Panel id="side" class="panel">
      match @selected {
        :missing => <MissingPanel/>
        :rules => <RulesPanel/>
        :tileset => <TilesetPanel/>
      }
    </tabs.Panel>
  </aside>
}

// How many cells need the attention of this section, if any do.
view Count(section: Section) {
  live unfitted = painting.layout.missing_count()
  live forbidden = painting.layout.forbidden_contacts.size

  if section == :missing and @unfitted > 0 { <span class="badge missing">"{@unfitted}"</span> }
  if section == :rules and @forbidden > 0 { <span class="badge warning">"{@forbidden}"</span> }
}
