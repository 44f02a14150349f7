// The codebase that's open, and all that follows from it.
import ./examples { Example }
import ./rules/layout { Layout }

var recorded = Example.shop.codebase()

pub live layered = Layout.of(@recorded)
pub live names = @layered.codebase.names
