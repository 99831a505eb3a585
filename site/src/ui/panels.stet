// The tabs beside the map.
import widgets/tabs
import ./mats { MatsPanel }
import ./service { ServicePanel }

table Panel | label: Str {
  service   | "Servicing"
  mats      | "Mats"
}

var panel = Panel.service

pub view Panels() {
  <div class="panels">
    <tabs.Tabs
      id="panels"
      aria-label="Panels"
      items={Panel.all}
      selected={@panel}
      on.select={@panel = value}
    >
      view label(tab) { {tab.label} }
    </tabs.Tabs>
    <tabs.Panel id="panels" class="body" key={@panel}>
      match @panel {
        :service => <ServicePanel/>
        :mats => <MatsPanel/>
      }
    </tabs.Panel>
  </div>
}
