import widgets/tooltips
import ./clash_list { ClashList }
import ./editor { Editor }
import ./lanes { Lanes }
import ./planner
import ./strips { Strips }

view Page() {
  <div class="planner" on.keydown.escape={planner.back_out()}>
    <header class="masthead">
      <hgroup>
        <h1>"Overnight Load Test Planner"</h1>
        <p>"One night on staging. Drag the runs until no service passes its ceiling."</p>
      </hgroup>
    </header>
    <main class="timeline">
      <Lanes/>
      <Strips/>
    </main>
    <aside class="sidebar">
      <ClashList/>
    </aside>
    <Editor/>
    <tooltips.Tooltips/>
  </div>
}
