// This is only here for the proofs. It has to stay at the top, since `stet add` would leave it out
// of a user's copy if it were in proofs/. The package's users can't import it.

part proofs/calls

import ./trim { Item, Piece, Shortfall, trim }
