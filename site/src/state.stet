// The project that's open, which is saved in the browser, and all that's worked out from it.
import storage
import ./rules/example
import ./rules/project { Project }

live saved = storage.slot("project", example.harbor_lights())

pub live project = @saved.value

pub fn change(make_change: pure fn(edit Project)) { @saved.change(it => make_change(edit it)) }
