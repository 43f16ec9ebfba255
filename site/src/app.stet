import extra/zoomable { Zoomable }
import widgets/toasts
import widgets/tooltips
import ./chimes { BrowserSpeaker, Speaker }
import ./controls { Controls }
import ./picture { Picture }
import ./timetable_view { TimetableView }
import ./toolbar { Toolbar }
import ./workshop

with Speaker = BrowserSpeaker {}

view Page() {
  <main data-shape={workshop.shape.name} style.--ratio={workshop.shape.ratio()}>
    <hgroup class="masthead">
      <h1><small>"The Endless "</small>"Drizzle Machine"</h1>
      <p>"Pick some parts. They’ll pass the same drops round for ever, and never miss."</p>
    </hgroup>
    <div class="easel">
      <div class="print">
        <Zoomable label="The print" most={5.0}>
          <Picture
            key={workshop.layout_key}
            design={workshop.chosen}
            machine={workshop.built}
            figures={workshop.figures}
          />
        </Zoomable>
      </div>
      <Toolbar/>
    </div>
    <Controls/>
    <TimetableView/>
    <toasts.ToastList/>
    <tooltips.Tooltips/>
  </main>
}
