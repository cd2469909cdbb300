// The bar under the picture, which spells out the chain between two guests.
import icons { Icon }
import ./findings
import ./name_tag { NameTag }
import ./pointing { Pair }
import ./wording { describe_chain }

pub view Introduction() {
  <div class="ask">
    <span class="lead">"Introduce"</span>
    <GuestPicker
      label="First guest"
      name={pointing.pair.from}
      on.pick={pointing.choose_pair(Pair { ..pointing.pair, from: value })}
    />
    "to"
    <GuestPicker
      label="Second guest"
      name={pointing.pair.to}
      on.pick={pointing.choose_pair(Pair { ..pointing.pair, to: value })}
    />
    if not pointing.ends.is_empty() {
      <button
        class="ghost small icon"
        aria-label="Clear"
        data-tip="Clear"
        data-tip-keys="Esc"
        on.click={pointing.clear()}
      >
        <Icon name={icons.x}/>
      </button>
    }
  </div>
  if pointing.chain.size > 1 {
    <ol class="chain" aria-label="The chain of introductions">
      for guest in pointing.chain { <li><NameTag guest={guest}/></li> }
    </ol>
  }
  <p class="verdict" role="status">
    if findings.lifted is some(absent)
        and pointing.ends.size == 2
        and not pointing.ends.has(absent) {
      "Without {findings.found.names[absent]}: "
    }
    {@verdict}
  </p>
}

live verdict: Text = match findings.found.names_of(pointing.ends) {
  _ if findings.is_working => "One moment…"
  _ if findings.found.names.size < 2 => "Add some guests, and you can ask who would introduce them."
  [] => "Rest the pointer on one guest and then on another, or tap them, to light the way between."
  _ if findings.lifted is some(absent) and pointing.ends.has(absent) =>
    "{findings.found.names[absent]} is lifted out, and can’t meet anyone just now."
  [one] => "Now point at someone {one} should meet."
  [a, b] if pointing.chain.is_empty() =>
    "No chain of friends joins {a} to {b}. You’ll have to introduce them yourselves."
  else => describe_chain(findings.found.names_of(pointing.chain))
}

view GuestPicker(label: Str, name: Text, on.pick: Text) {
  <select aria-label={label} value={name} on.change={on.pick(value)}>
    <option value="">"someone"</option>
    for option in findings.found.names { <option value={option}>{option}</option> }
  </select>
}
