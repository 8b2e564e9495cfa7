// The term that the page shows, which is saved in the browser. Every change goes through here.
import json { Json }
import storage
import ./example { example_term }
import ./rules/term { Term }

data Saved { term: Term, is_example: Bool = false }
Saved is Json

live store = storage.slot("clinic", Saved { term: example_term, is_example: true })

pub live term = @store.value.term
pub live clinic = @term.clinic
