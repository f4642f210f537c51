// The player's record, as the browser keeps it for every tab.
import storage
import ./record { Record }
import ./round { Round }

live saved = storage.slot("record", Record())
pub live record = @saved.value

pub fn award(round: Round) { @saved.change(it => it.award(round)) }
