import ./views/inspector { Inspector }
import ./views/stage { Stage }
import ./views/toolbox { Toolbox }
import ./views/top_bar { TopBar }

view Page() {
  <div class="app dark">
    <TopBar/>
    <Toolbox/>
    <main><Stage/><Inspector/></main>
  </div>
}
