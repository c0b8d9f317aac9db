// The project, which is kept in the browser's storage.
import storage
import ../example
import ../rules/project { Project }

live saved = storage.slot("project", Project { catalog: example.catalog(), is_example: true })

pub live project = @saved.value
pub live catalog = @project.catalog
pub live wanted = @project.wanted
