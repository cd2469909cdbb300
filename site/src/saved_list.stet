// The list as it's saved. It's either the sample, which the hosts' first text replaces, or their
// own.
import format { Flat }
import json { Json }
import ./party { Party }
import ./sample { sample_party }
import ./sentences { loses_nothing, read_party }

// The two are saved as one value, so no tab can find one without the other. Earlier versions saved
// just the party, and `is_sample` is still left out wherever the party alone gives the answer.
pub type SavedList { list: Flat<Party>, marked_as_sample: Bool? = none }
pub SavedList is Json { marked_as_sample as "is_sample" }

pub fn SavedList.new(party: Party, is_sample: Bool = false) -> SavedList {
  claim identical(result.party(), party) and result.is_sample() == is_sample

  needs_mark = is_sample != (party == sample_party())
  SavedList { list: Flat(party), marked_as_sample: if needs_mark { is_sample } else { none } }
}

pub fn SavedList.of_sample() -> SavedList { SavedList(sample_party(), is_sample: true) }

// For a list that an earlier version saved.
pub fn SavedList.unmarked(party: Party) -> SavedList { SavedList { list: Flat(party) } }

pub fn SavedList.party(self) -> read Party { @list.value }

pub fn SavedList.is_sample(self) -> Bool { @marked_as_sample else (@party() == sample_party()) }

// The list once this text has been entered in "Who knows whom?".
pub fn SavedList.with_text(self, text: Str) -> SavedList {
  // The hosts' own list stays theirs, and gains what the text says without losing anything.
  claim if succeeds and not @is_sample() {
    not result.is_sample()
      and loses_nothing(@party(), result.party())
      and read_party(text, onto: @party()) returns added
      and identical(result.party(), added)
  }

  // The sample gives way to just what an empty page would get, unless that's nobody.
  claim if @is_sample() and read_party(text) returns fresh {
    if fresh.guest_count() == 0 {
      succeeds and identical(result, self)
    } else {
      succeeds and not result.is_sample() and identical(result.party(), fresh)
    }
  }

  if not @is_sample() { return SavedList(read_party(text, onto: @party())) }
  fresh = read_party(text)
  if fresh.guest_count() == 0 { self } else { SavedList(fresh) }
}
