# stacktrials

Finds the stacking rule that causes the least digging in a container bay.
