import ./picture/scenery
import ./picture/svg
import ./rules/deal { deal }

view Page() {
  live round = deal(1, :sunday)

  <main class="game sky-sunday">
    <h1>"How the Washing Hangs"</h1>
    <svg class="scene" viewBox="0 0 {svg.width} {svg.height}" role="img" aria-label="The valley">
      <scenery.Backdrop/>
      <scenery.Land ground={@round.ground}/>
      <scenery.Households line={@round.line}/>
    </svg>
  </main>
}
