// Estimates the entropy of a stream of keys, which is how unpredictable its next key is, in bounded
// memory, and watches a stream for a sudden loss of it. The meter's calls are in src/meter.stet,
// and the watch's are in src/watch.stet.

pub module

// A user's release proves the guards of generic code again, for its own keys, and can't be relied
// on to use claims for that. So a guard that needs one belongs in code that isn't generic.
// `stet check -v variety.stet` lists those as "left to the prover of claims".
must only panic explicitly

import random
import ./src/entropy
import ./src/judge { Judge }
import ./src/logarithms
import ./src/room { make_room, total_count }
import ./src/sampling { Rate, Tally, every_position }

part src/meter, src/watch
