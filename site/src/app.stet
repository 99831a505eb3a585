// A console for the volunteers who keep a festival's accessible toilets open.
import widgets/dialog { ConfirmDialog }
import widgets/toasts { ToastList }
import widgets/tooltips { Tooltips }
import ./map/site_map { SiteMap }
import ./rules/dispatch { Dispatch }
import ./rules/site { Unit }
import ./state
import ./ui/flags { Flags }
import ./ui/help { Help, Welcome }
import ./ui/keys
import ./ui/mat_plan { MatPlan, PlanButton }
import ./ui/new_day { NewDay }
import ./ui/panels { Panels }
import ./ui/report { Report }
import ./ui/timeline { Timeline }
import ./ui/toolbar { Toolbar }
import ./ui/warnings { Warnings }
import ./ui/words { unit_name }

// No handler, key or task can call an emergency unless the coordinator has said yes to one at that
// unit.
claim before Dispatch.redirect(_, unit, reason) {
  reason == :routine or dialog.confirm(title: question_about(unit)) returned true
}

spec fn question_about(unit: Unit) -> Text { "Close {unit_name(unit)} as an emergency?" }

view Page() {
  <div class="console" on.keydown={keys.press(event)}>
    <Toolbar/>
    <main>
      <div class="site">
        <div id="field" class="field"><SiteMap/></div>
        <Timeline/>
      </div>
      <aside class="side">
        if state.festival.now == 0 { <Welcome/> }
        <PlanButton/>
        <Flags/>
        <Warnings festival={state.festival}/>
        <Panels/>
      </aside>
    </main>
    if state.open_dialog == :help { <Help/> }
    if state.open_dialog == :new_day { <NewDay/> }
    if state.open_dialog == :plan { <MatPlan/> }
    if state.open_dialog == :report { <Report/> }
    <ConfirmDialog/>
    <ToastList/>
    <Tooltips/>
  </div>
}
