import widgets/toasts
import widgets/tooltips
import ./views/inspector { Inspector }
import ./views/side_panel { SidePanel }
import ./views/stage { Stage }
import ./views/toolbox { Toolbox }
import ./views/top_bar { TopBar }

view Page() {
  <div class="app dark">
    <TopBar/>
    <Toolbox/>
    <main><Stage/><Inspector/></main>
    <SidePanel/>
    <toasts.ToastList/>
    <tooltips.Tooltips/>
  </div>
}
