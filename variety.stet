// Estimates the entropy of a stream of keys, which is how unpredictable its next key is, in bounded
// memory, and watches a stream for a sudden loss of it. The meter's calls are in src/meter.stet,
// and the watch's are in src/watch.stet.

pub module

must only panic explicitly

import random
import ./src/entropy
import ./src/judge { Judge }
import ./src/logarithms
import ./src/room { make_room, total_count }
import ./src/sampling { Rate, Tally, every_position }

part src/meter, src/watch
