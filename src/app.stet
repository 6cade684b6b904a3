// The state of the interface, and what the learner can do to it.
import ./book { Entry }

pub data App { entries: List<Entry>, selected: Size = 0 }

pub fn App.selected_entry(self) -> read Entry? { @entries.get(@selected) }
