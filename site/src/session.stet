// The open trial, which the browser keeps.
import storage
import ./rules/harvest { Harvest }
import ./rules/sample

live saved = storage.slot("trial", sample.trial(), area: :unsent)

pub live trial = @saved.value

// It's none only if the saved plan or log has been damaged.
pub live harvest: Harvest? = @trial.harvest() catch _ { none }
