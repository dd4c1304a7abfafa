// The console isn't told of a jam. It notices one when a flow isn't what it asked for.
import ./cycle { Stage }
import ./readings { Flow }

pub table Alarm | label: Str | advice: Str {
  starved       | "Starved"  | "No refrigerant is reaching it, so it can't cool, chill or supply hot gas. Isolate it, and order its repair."
  leaking       | "Gas leak" | "Hot gas is still getting in, so it can't drain, and its fan stays off. Isolate it to stop the gas, and order its repair."
  no_gas        | "No gas"   | "No hot gas came the last time that it asked, so its frost wasn't cleared. Try another defrost, or isolate it and order its repair."
}

// Takes the stage that a minute was spent in, and the alarm from before it. A valve that won't open
// can be tested only by a defrost, so that alarm stands until the next one, or until another
// alarm takes its place.
pub table next_alarm(stage: Stage, flow: Flow, standing: Alarm?) -> Alarm? {
  :cooling or :chilling | :still   | _             => :starved
  :draining             | :hot_gas | _             => :leaking
  :melting              | :still   | _             => :no_gas
  :melting              | _        | _             => none
  _                     | _        | some(:no_gas) => :no_gas
  _                     | _        | _             => none
}
