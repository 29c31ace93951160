# Satellite Pass Streams
A TCP server that tells amateur radio volunteers when a satellite will be above their trees.
