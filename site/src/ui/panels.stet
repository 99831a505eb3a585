// The tabs beside the map.
import widgets/tabs
import ./log { LogPanel }
import ./mats { MatsPanel }
import ./review { ReviewPanel }
import ./service { ServicePanel }

table Panel | label: Str {
  service   | "Servicing"
  mats      | "Mats"
  review    | "Review"
  log       | "Log"
}

var panel = Panel.service

pub view Panels() {
  <div class="panels">
    <tabs.Tabs
      id="panels"
      aria-label="Panels"
      items={Panel.all}
      selected={@panel}
      on.select={@panel = value}
    >
      view label(tab) { {tab.label} }
    </tabs.Tabs>
    <tabs.Panel id="panels" class="body" key={@panel}>
      match @panel {
        :service => <ServicePanel/>
        :mats => <MatsPanel/>
        :review => <ReviewPanel/>
        :log => <LogPanel/>
      }
    </tabs.Panel>
  </div>
}
