import ./picture/measures
import ./picture/scenery
import ./picture/svg
import ./picture/washing
import ./rules/deal { deal }
import ./rules/ruler

view Page() {
  live round = deal(1, :sunday)

  <main class="game sky-sunday">
    <h1>"How the Washing Hangs"</h1>
    <svg class="scene" viewBox="0 0 {svg.width} {svg.height}" role="img" aria-label="The valley">
      <scenery.Backdrop/>
      <measures.Grid line={@round.line}/>
      <scenery.Land ground={@round.ground}/>
      <scenery.Households line={@round.line}/>
      <measures.Ruler line={@round.line}/>
      <measures.RopeLength line={@round.line}/>
      <washing.Rope points={ruler.coil(@round.line.length(), 0.0)}/>
      for garment in @round.line.garments key garment.peg {
        <washing.Hanging garment={garment} at={ruler.mark(garment.metres())}/>
      }
    </svg>
  </main>
}
