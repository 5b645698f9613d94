write, then wait for a while, and read it back
