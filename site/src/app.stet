import widgets/tooltips
import ./views/interruption { Interruption }
import ./views/journal { Journal }
import ./views/masthead { Masthead }
import ./views/plan { Plan }
import ./views/scene { Scene }
import ./views/timetable { Timetable }

view Page() {
  <div class="page dark">
    <Masthead></Masthead>
    <main>
      <Scene/>
      <div class="board"><Plan/><Timetable/></div>
      <Journal/>
    </main>
    <Interruption/>
    <tooltips.Tooltips/>
  </div>
}
