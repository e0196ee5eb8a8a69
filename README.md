# diverged

Finds the last point at which two replicated logs agree, and plans the repair of the follower.
