import widgets/tooltips
import ./views/masthead { Masthead }
import ./views/plan { Plan }

view Page() {
  <div class="page dark">
    <Masthead></Masthead>
    <main>
      <Plan/>
    </main>
    <tooltips.Tooltips/>
  </div>
}
