// The plan that's being worked on, which is saved in the browser.
import storage
import ./paper/wall { Wall }
import ./rules/plan

live saved = storage.slot("plan", plan.example(), area: :unsent)

pub live current = @saved.value
pub live sheets = Wall(@current)
