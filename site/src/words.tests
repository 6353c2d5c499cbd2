const start = Spot { beat: 0, key: 0 }

expect gait(Ball { start, stride: 1, wait: 1 }) == "1 key right every beat"
expect gait(Ball { start, stride: 0, wait: 2 }) == "On the spot every 2 beats"
