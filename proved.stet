// Imports the public modules together, so that speech.stet's claims about the whole library are
// checked against all of them.

import ./simulator
import ./speech
