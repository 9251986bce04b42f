// What the screen says, for the tests to look for. These are written apart from the program's own
// texts, since one that they shared could be wrong in both.

pub const help_title = "SEVEN ROOMS REMEMBERED"

pub const forget_question = "Which room will you forget?"
pub const mirror_question = "Which room will you step into?"
pub const restart_question = "Give up this delivery and begin again?"
pub const unsaved_question = "Quit, and lose what isn't saved?"

pub fn saved_question(palace: Int) -> Text { "Stop here? Palace {palace} is saved." }

// For a parcel that lies in a Well.
pub const parcel_warning = "Your parcel is in that Well! Forget it anyway?"

pub const offers_u = "The parcel is lost. Press u to remember its room, or build a new Vault."
pub const well_again = "You remember the Well again."
pub const nothing_to_bring_back = "There's nothing to bring back."
