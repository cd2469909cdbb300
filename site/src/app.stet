import extra/zoomable { Zoomable }
import widgets/dialog
import widgets/toasts
import widgets/tooltips
import ./findings
import ./guest_card { GuestCard }
import ./guest_list
import ./introduction { Introduction }
import ./lifting { AbsenceBanner }
import ./list_tools { ListTools }
import ./move_dialog { MoveDialog }
import ./overview { Overview }
import ./picture { Picture }
import ./pointing
import ./replay { CutBanner }
import ./scene
import ./sentence_form { SentenceForm }
import ./table_plan { TablePlan }
import ./toolbar { Toolbar }

fn let_go() {
  pointing.clear()
  findings.put_back()
  findings.stop_replay()
}

view Page() {
  live has_plan = scene.shows_plan and guest_list.party.guest_count() > 0

  <main class="light" on.keydown.escape={let_go()}>
    <header>
      <h1>"Who Can " <em>"Introduce"</em> " Us"</h1>
      <p>
        "Say who already knows whom, and see the few guests who hold your wedding together. Leave yourselves out, since you know everyone."
      </p>
    </header>
    <section
      id="stage"
      class="stage dark"
      class.has-plan={@has_plan}
      aria-label="The web of friendships"
    >
      <Toolbar/>
      <div class="banner">
        if findings.absence is some(absence) { <AbsenceBanner absence={absence}/> }
        if findings.next_cut is some(cut) { <CutBanner cut={cut}/> }
      </div>
      <div class="frame">
        if @has_plan {
          <TablePlan/>
        } else {
          <Zoomable label="Picture" fills={true}><Picture/></Zoomable>
        }
        if findings.is_working {
          <p class="working" role="status"><span class="spinner"></span>"Finding the circles…"</p>
        } else if findings.found.names.is_empty() {
          <div class="welcome">
            <h2>"Nobody’s here yet"</h2>
            <p>"Type a sentence such as “Ana knows Ben and Cleo”, or paste your guest list."</p>
            <p>"Leave yourselves out. You know everyone, and you’ll be busy."</p>
          </div>
        }
      </div>
      <footer><Introduction/></footer>
    </section>
    <aside>
      <div><SentenceForm/><ListTools/></div>
      if pointing.on_card is some(guest) {
        name = findings.found.names[guest]
        <GuestCard key={name} guest={guest} name={name}/>
      } else {
        <Overview/>
      }
    </aside>
    <MoveDialog/>
    <dialog.ConfirmDialog/>
    <toasts.ToastList/>
    <tooltips.Tooltips/>
  </main>
}
