# Back in Five Minutes

A delivery game for a plain line-by-line TCP client. Park on the tram tracks, and be fined for
exactly the delay that your own van added.
