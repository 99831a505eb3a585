// A console for the volunteers who keep a festival's accessible toilets open.
import widgets/tooltips { Tooltips }
import ./map/site_map { SiteMap }
import ./ui/timeline { Timeline }
import ./ui/toolbar { Toolbar }

view Page() {
  <div class="console">
    <Toolbar/>
    <main>
      <div class="site">
        <div class="field"><SiteMap/></div>
        <Timeline/>
      </div>
    </main>
    <Tooltips/>
  </div>
}
