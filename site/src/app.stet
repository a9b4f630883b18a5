// A cash planner that shows which bills clash when customers pay as late as they're known to.
import widgets/tooltips
import ./chart { Chart }
import ./headline { Headline }

view Page() {
  <div class="page light">
    <header class="masthead"><h1>"Bills Against Late Payers"</h1></header>
    <main><Headline/><Chart/></main>
    <tooltips.Tooltips/>
  </div>
}
