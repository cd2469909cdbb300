// The party that the page is about.
import ./sample { sample_party }

pub live party = sample_party()
