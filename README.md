# Borrowed Seconds of Green

An HTTP service that reserves extra green time for timetabled buses along a corridor.
