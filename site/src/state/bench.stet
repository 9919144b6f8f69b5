// The specimen that's on the bench, as the rest of the page reads it. shelf.stet changes it.
//
// Each part is a live value of its own, so that a change to one doesn't redo what reads another.
import ../picture/photo as photos
import ./shelf

pub live id = shelf.whole.on_bench().id
pub live name = shelf.whole.on_bench().name
pub live recipe = shelf.whole.on_bench().recipe
pub live jar = shelf.whole.on_bench().jar
pub live album = shelf.whole.on_bench().album
pub live project = shelf.whole.on_bench().project
pub live letter = shelf.whole.on_bench().letter

// How the jar looks now.
pub live photo = photos.of(@jar)
