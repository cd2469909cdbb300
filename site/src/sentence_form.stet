// The field in which the hosts type who knows whom.
import ./findings
import ./guest_list
import ./leaving { AskBeforeLeaving }
import ./party { Party }
import ./plus_one_seats { NoSeat }
import ./pointing
import ./reading { BadLine }
import ./saved_list { SavedList }
import ./wording { describe_additions, describe_no_seat }

type Reading = understood(SavedList) | mistaken(BadLine) | crowded(NoSeat)

fn read_draft(draft: Str, current: SavedList) -> Reading {
  :understood(current.with_text(draft) catch problem {
    return match problem {
      BadLine(line) => :mistaken(line)
      NoSeat(refusal) => :crowded(refusal)
    }
  })
}

pub view SentenceForm() {
  var draft = ""
  var was_refused = false
  live reading = read_draft(@draft, guest_list.current)

  // Making room for a plus-one ends a refusal, with no change to the text.
  live is_refused = @was_refused and @reading is not :understood(_)

  fn add() {
    has_replaced_sample = guest_list.add(@draft) catch _ {
      @was_refused = true
      return
    }

    // The hosts' Tom isn't the sample's, who may have been chosen or lifted out.
    if has_replaced_sample {
      pointing.clear()
      pointing.close_card()
      findings.put_back()
    }

    @draft = ""
    Window.focus("sentence")
  }

  if not @draft.is_blank() { <AskBeforeLeaving/> }
  <form on.submit={add()}>
    <label for="sentence">"Who knows whom?"</label>
    <div class="entry">
      // It's a textarea so that a pasted list keeps its lines.
      <textarea
        id="sentence"
        rows="1"
        placeholder="Ana knows Ben and Cleo"
        spellcheck="false"
        aria-describedby="sentence-hint"
        aria-invalid={@is_refused}
        value={edit @draft}
        on.input={@was_refused = false}
        on.keydown.enter.prevent={add()}
      ></textarea>
      <button class="primary">"Add"</button>
    </div>
    // A long preview scrolls, so the keyboard has to be able to reach it.
    <p
      id="sentence-hint"
      role="status"
      tabindex={if @draft.is_blank() { -1 } else { 0 }}
      class.refused={@is_refused}
    >
      match @reading {
        _
          if @draft.is_blank() => "For a group: “Ana, Ben and Cleo know each other”. For a household: “Ana comes with Ben”."
        :understood(next)
          if guest_list.is_sample
            and not next.is_sample() => "The sample will go. {describe_additions(Party(), next.party())}"
        :understood(next) => "{describe_additions(guest_list.party, next.party())}"
        :mistaken(line) if @draft.has('\n') => "Line {line.number}: {line.mistake.advice()}"
        :mistaken(line) => "{line.mistake.advice()}"
        :crowded(refusal) => "{describe_no_seat(refusal)}"
      }
    </p>
  </form>
}
