import widgets/toasts
import widgets/tooltips
import ./state/commands
import ./views/double_clicks
import ./views/help { Help }
import ./views/inspector { Inspector }
import ./views/side_panel { SidePanel }
import ./views/stage { Stage }
import ./views/toolbox { Toolbox }
import ./views/top_bar { TopBar }

view Page() {
  <div class="app dark" on.keydown={commands.press(event)} on.mount={await double_clicks.guard()}>
    <TopBar/>
    <Toolbox/>
    <main><Stage/><Inspector/></main>
    <SidePanel/>
    if commands.shows_help { <Help/> }
    <toasts.ToastList/>
    <tooltips.Tooltips/>
  </div>
}
