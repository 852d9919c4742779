import widgets/tooltips
import ./strip/strip { Strip }

view Page() {
  <main class="page">
    <header class="masthead">
      <h1>"Days " <em>"Here"</em> " and " <em>"Away"</em></h1>
    </header>
    <Strip/>
    <tooltips.Tooltips/>
  </main>
}
