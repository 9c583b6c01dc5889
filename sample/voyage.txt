Ship’s log, the ninth day. No wind. The grey
sea lies flat as a slate, and the cook has begun to talk to it.

The tenth day. Our lamp went out at midnight, and nobody on the ship
would climb to light it. I thought of Mara on her wall, counting.
