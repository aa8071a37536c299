// Gathers the laws in proofs/laws/, which are about several calls or a whole stream. Most are
// functions that make the calls that a user would. The package's users can't import them.
//
// This file has to stay here. A proved.stet only stands for the modules in its own folder and
// below, so from proofs/ it would prove less.
import ./layout { is_nearer, is_oldest_first }
import ./spacing/gap_limit
import ./thinned { Capacity, Count, History, PatchyHistory, Place, Reading, Spacing }

// The laws.
part proofs/laws/positions, proofs/laws/right_readings
part proofs/laws/nothing_lost, proofs/laws/same_history

// What their proofs need.
part proofs/laws/streams, proofs/laws/lemmas, proofs/laws/item_types
