// The project that's being edited, which is saved in the browser.
import storage
import ../model/examples { Example }

live store = storage.slot("project", Example.viaduct.project())

pub live project = @store.value
