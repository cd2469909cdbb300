import extra/zoomable { Zoomable }
import ./introduction { Introduction }
import ./picture { Picture }
import ./pointing

view Page() {
  <main on.keydown.escape={pointing.clear()}>
    <header class="light">
      <h1>"Who Can " <em>"Introduce"</em> " Us"</h1>
      <p>"Say who already knows whom, and see the few guests who hold your wedding together."</p>
    </header>
    <section class="stage dark" aria-label="The web of friendships">
      <div class="frame">
        <Zoomable label="Picture" fills={true}><Picture/></Zoomable>
      </div>
      <footer><Introduction/></footer>
    </section>
    <aside class="light"></aside>
  </main>
}
