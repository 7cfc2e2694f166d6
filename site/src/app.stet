import widgets/toasts
import widgets/tooltips
import ./clash_list { ClashLink, ClashList }
import ./commands { Toolbar }
import ./editor { Editor }
import ./help { HelpButton, Legend }
import ./planner
import ./system_editor { SystemEditor }
import ./timeline { Timeline }
import ./traffic_map { TrafficMap }

view Page() {
  <div class="planner" on.keydown={commands.press(event)}>
    <header class="masthead">
      <hgroup>
        <h1>"Overnight Load Test Planner"</h1>
        <p>"One night on staging. Drag the runs until no service passes its ceiling."</p>
      </hgroup>
      <Legend/>
      <div class="toolbar">
        <HelpButton/>
        <Toolbar/>
      </div>
    </header>
    if planner.is_saved_plan_unreadable {
      <p class="alert" role="alert">
        "Your saved plan couldn't be read, so this is the sample night. "
        "If you change it, it's saved in place of yours."
      </p>
    }
    <main>
      <div class="timeline">
        <ClashLink/>
        <Timeline/>
      </div>
      <SystemEditor/>
    </main>
    <aside class="sidebar">
      <ClashList/>
      <TrafficMap/>
    </aside>
    <Editor/>
    <toasts.ToastList/>
    <tooltips.Tooltips/>
  </div>
}
