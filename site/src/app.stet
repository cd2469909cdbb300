import extra/zoomable { Zoomable }
import widgets/dialog
import widgets/tooltips
import ./findings
import ./introduction { Introduction }
import ./list_tools { ListTools }
import ./picture { Picture }
import ./pointing
import ./sentence_form { SentenceForm }

view Page() {
  <main on.keydown.escape={pointing.clear()}>
    <header class="light">
      <h1>"Who Can " <em>"Introduce"</em> " Us"</h1>
      <p>"Say who already knows whom, and see the few guests who hold your wedding together."</p>
    </header>
    <section class="stage dark" aria-label="The web of friendships">
      <div class="frame">
        <Zoomable label="Picture" fills={true}><Picture/></Zoomable>
        if findings.is_working {
          <p class="working" role="status"><span class="spinner"></span>"Finding the circles…"</p>
        } else if findings.found.names.is_empty() {
          <div class="welcome">
            <h2>"Nobody’s here yet"</h2>
            <p>"Type a sentence such as “Ana knows Ben and Cleo”, or paste your guest list."</p>
            <p>"Leave yourselves out. You know everyone, and you’ll be busy."</p>
          </div>
        }
      </div>
      <footer><Introduction/></footer>
    </section>
    <aside class="light">
      <div><SentenceForm/><ListTools/></div>
    </aside>
    <dialog.ConfirmDialog/>
    <tooltips.Tooltips/>
  </main>
}
