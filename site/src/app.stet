// A console for the volunteers who keep a festival's accessible toilets open.
import widgets/tooltips { Tooltips }
import ./map/site_map { SiteMap }
import ./ui/toolbar { Toolbar }

view Page() {
  <div class="console">
    <Toolbar/>
    <main>
      <div class="field"><SiteMap/></div>
    </main>
    <Tooltips/>
  </div>
}
