const usual = Settings { tick_length: 20ms, max_slowdown_percent: 10 }

expect wait_for(-1s, usual, has_frames: false) == 0s
expect wait_for(10ms, usual, has_frames: false) == 0s
expect wait_for(18ms, usual, has_frames: false) == 1ms
expect wait_for(1h, usual, has_frames: false) == 2ms
expect wait_for(1h, Settings { ..usual, max_slowdown_percent: 50 }, has_frames: false) == 10ms
expect wait_for(20ms, usual, has_frames: true) == 0s
expect wait_for(28ms, usual, has_frames: true) == 1ms
