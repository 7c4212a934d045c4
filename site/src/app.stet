import widgets/tooltips
import ./views/interruption { Interruption }
import ./views/masthead { Masthead }
import ./views/plan { Plan }
import ./views/scene { Scene }

view Page() {
  <div class="page dark">
    <Masthead></Masthead>
    <main>
      <Scene/>
      <div class="board"><Plan/></div>
    </main>
    <Interruption/>
    <tooltips.Tooltips/>
  </div>
}
